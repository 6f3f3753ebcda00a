// The sliders for the inlet that's chosen.
import widgets/tabs
import ../keeper
import ../rules/inlet { Aim, Inlet, InletIndex, letter_of }
import ../rules/vector { Vector }
import ../store

// A browser decides whether a finger is scrolling before it has gone this many pixels.
const deciding_distance = 20.0

// A browser moves a slider as soon as a finger lands on it, even one that goes on to scroll. So the
// value is held back until the finger lifts or goes sideways.
type Finger = away | undecided(landed: Vector) | sliding(before: Int) | scrolling

fn set_chosen(inlet: Inlet) { keeper.set_inlet(keeper.chosen_inlet, inlet) }

fn on_screen(event: PointerEvent) -> Vector { Vector { x: event.client_x, y: event.client_y } }

fn describe_aim(aim: Aim) -> Text {
  if aim == 0 { return "at the middle" }
  "{aim.abs()}° {if aim > 0 { "clockwise" } else { "counterclockwise" }}"
}

pub view InletControls() {
  live chosen = store.aquarium.tank.inlets[keeper.chosen_inlet]

  <section aria-label="Inlets">
    <header>
      <h2>"Inlets"</h2>
      <tabs.Tabs
        id="inlets"
        aria-label="Inlet"
        items={inlet.indexes}
        selected={keeper.chosen_inlet}
        on.select={keeper.choose_inlet(value)}
      >
        view label(index) { {letter_of(index)} }
      </tabs.Tabs>
    </header>
    <tabs.Panel id="inlets" class="sliders">
      <Slider
        label="Flow"
        reading={if @chosen.flow == 0 { "shut" } else { "{@chosen.flow} of {inlet.most_flow}" }}
        setting={@chosen.flow}
        min={0}
        max={inlet.most_flow}
        on.slide={set_chosen(@chosen.with_flow(value))}
      />
      <Slider
        label="Aim"
        reading={describe_aim(@chosen.aim)}
        setting={@chosen.aim}
        min={-inlet.most_aim}
        max={inlet.most_aim}
        on.slide={set_chosen(@chosen.with_aim(value))}
      />
      <Slider
        label="Place"
        reading="{@chosen.place}° from the top"
        setting={@chosen.place}
        min={inlet.least_place}
        max={inlet.most_place}
        on.slide={set_chosen(@chosen.with_place(value))}
      />
    </tabs.Panel>
  </section>
}

view Slider(label: Str, reading: Str, setting: Int, min: Int, max: Int, on.slide: Int) {
  var finger = Finger.away
  var held: Int? = none
  live shown = @held else setting

  fn land(event: PointerEvent) {
    @finger = if event.touch or event.pen { :undecided(on_screen(event)) } else { :away }
  }

  fn follow(event: PointerEvent) {
    :undecided(landed) = @finger else return
    moved = on_screen(event) - landed
    if moved.x.abs() >= max(deciding_distance, moved.y.abs()) { go_on_as(:sliding(setting)) }
  }

  fn go_on_as(next: Finger) {
    if @held.take() is some(wanted) and @finger is :undecided(_) { on.slide(wanted) }
    @finger = next
  }

  // The browser has taken the touch for itself.
  fn give_way() {
    if @finger is :sliding(before) { on.slide(before) }
    @finger = :scrolling
    @held = none
  }

  // A finger that lands while another is scrolling sends touch events, but no pointer events.
  fn join_scroll() {
    if @finger is :away { @finger = :scrolling }
  }

  fn let_go() {
    @finger = :away
    @held = none
  }

  <label class="slider">
    <span>{label}</span>
    <small class="reading">{reading}</small>
    <input
      type="range"
      aria-label={label}
      aria-valuetext={reading}
      min={min}
      max={max}
      value={@shown}
      on.input={if @finger is :away | :sliding(_) { on.slide(value) } else { @held = value }}
      on.pointerdown={land(event)}
      on.pointermove={follow(event)}
      on.pointerup={go_on_as(:away)}
      on.pointercancel={give_way()}
      on.touchstart={join_scroll()}
      on.touchend={let_go()}
      on.touchcancel={let_go()}
      on.keydown={let_go()}
    />
  </label>
}
