// The small buttons that set the tank's pace and open the guide.
import icons { Icon }
import ../clock { Pace }
import ./guide { Guide }

pub view Toolbar() {
  var shows_guide = false

  <div class="toolbar">
    <div class="segmented" role="group" aria-label="Pace">
      for pace in Pace.all {
        <button
          class="icon small"
          aria-label={pace.label}
          data-tip={pace.label}
          aria-pressed={clock.pace == pace}
          on.click={clock.set_pace(pace)}
        >
          match pace {
            :paused => <Icon name={icons.pause}/>
            :gentle => <Icon name={icons.play}/>
            :hurried => <Icon name={icons.fast_forward}/>
          }
        </button>
      }
    </div>
    <button class="ghost small" on.click={@shows_guide = true}>
      <Icon name={icons.book_open}/>
      "Guide"
    </button>
    if @shows_guide { <Guide on.close={@shows_guide = false}/> }
  </div>
}
