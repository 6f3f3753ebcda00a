// The sliders for the inlet that's chosen.
import widgets/tabs
import ../keeper
import ../pointer { on_screen }
import ../rules/gesture { Cue, Gesture }
import ../rules/inlet { Aim, Inlet, InletIndex, letter_of }
import ../store

fn set_chosen(inlet: Inlet) { keeper.set_inlet(keeper.chosen_inlet, inlet) }

fn describe_aim(aim: Aim) -> Text {
  if aim == 0 { return "at the middle" }
  "{aim.abs()}° {if aim > 0 { "clockwise" } else { "counterclockwise" }}"
}

pub view InletControls() {
  live chosen = store.aquarium.tank.inlets[keeper.chosen_inlet]

  <section aria-label="Inlets">
    <header>
      <h2>"Inlets"</h2>
      <tabs.Tabs
        id="inlets"
        aria-label="Inlet"
        items={inlet.indexes}
        selected={keeper.chosen_inlet}
        on.select={keeper.choose_inlet(value)}
      >
        view label(index) { {letter_of(index)} }
      </tabs.Tabs>
    </header>
    <tabs.Panel id="inlets" class="sliders">
      <Slider
        label="Flow"
        reading={if @chosen.flow == 0 { "shut" } else { "{@chosen.flow} of {inlet.most_flow}" }}
        setting={@chosen.flow}
        min={0}
        max={inlet.most_flow}
        on.slide={set_chosen(@chosen.with_flow(value))}
      />
      <Slider
        label="Aim"
        reading={describe_aim(@chosen.aim)}
        setting={@chosen.aim}
        min={-inlet.most_aim}
        max={inlet.most_aim}
        on.slide={set_chosen(@chosen.with_aim(value))}
      />
      <Slider
        label="Place"
        reading="{@chosen.place}° from the top"
        setting={@chosen.place}
        min={inlet.least_place}
        max={inlet.most_place}
        on.slide={set_chosen(@chosen.with_place(value))}
      />
    </tabs.Panel>
  </section>
}

view Slider(label: Str, reading: Str, setting: Int, min: Int, max: Int, on.slide: Int) {
  var gesture = Gesture.idle
  live shown = @gesture.held() else setting

  fn hear(cue: Cue) {
    (next, wanted) = @gesture.after(cue, setting)
    @gesture = next
    if wanted is some(value) { on.slide(value) }
  }

  <label class="slider">
    <span>{label}</span>
    <small class="reading">{reading}</small>
    <input
      type="range"
      aria-label={label}
      aria-valuetext={reading}
      min={min}
      max={max}
      value={@shown}
      on.input={hear(:input(value))}
      on.pointerdown={hear(press_of(event))}
      on.pointermove={hear(:moved(on_screen(event)))}
      on.pointerup={hear(:lifted)}
      on.pointercancel={hear(:taken_over)}
      on.touchstart={hear(:touch_started)}
      on.touchend={hear(:ended)}
      on.touchcancel={hear(:ended)}
      on.keydown={hear(:ended)}
    />
  </label>
}

fn press_of(event: PointerEvent) -> Cue {
  if event.touch or event.pen { :finger_down(on_screen(event)) } else { :mouse_down }
}
