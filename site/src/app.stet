import widgets/dialog
import widgets/toasts
import widgets/tooltips
import ./commands
import ./handles
import ./keeper
import ./panels/evening { Evening }
import ./panels/feeding { Feeding }
import ./panels/forecast { ForecastPanel }
import ./panels/inlets { InletControls }
import ./panels/residents { Residents }
import ./panels/toolbar { Toolbar }
import ./rules/food { Food }
import ./rules/jelly { Jelly }
import ./rules/tank { Tank, step_seconds }
import ./stage { Stage }

// Nothing is given up unless the keeper has said yes.
claim before keeper.rehome(_) { dialog.confirm returned true }
claim before keeper.swap(_, _) { dialog.confirm returned true }
claim before keeper.start_over() { dialog.confirm returned true }

// Nor can a handler go around the keeper to the tank itself.
claim before Tank.rehome(_, _) { dialog.confirm returned true }
claim before Tank.exchange(_, _, _) { dialog.confirm returned true }

// The tank and its forecast take the very same steps, whatever the pace and the frame rate.
claim before Jelly.advance(_, _, _, seconds) { seconds == step_seconds }
claim before Food.drift(_, _, seconds, _) { seconds == step_seconds }

view Page() {
  <main
    class="dark room"
    on.keydown={if event.key == "Escape" { handles.cancel_drag() } else { commands.press(event) }}
  >
    <header class="masthead">
      <h1>"A Tank Without Corners"</h1>
      <p>
        "Keep the comb jellies off the glass, and drifting through their food. Drag a ring to aim an inlet."
      </p>
    </header>
    <Stage/>
    <Residents/>
    <div class="controls panel">
      <Feeding/>
      <InletControls/>
      <ForecastPanel/>
      <Evening/>
      <Toolbar/>
    </div>
    <dialog.ConfirmDialog/>
    <toasts.ToastList/>
    <tooltips.Tooltips/>
  </main>
}
