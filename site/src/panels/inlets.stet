// The sliders for the inlet that's chosen.
import widgets/tabs
import ../keeper
import ../rules/inlet { Aim, Inlet, InletIndex, letter_of }

fn set_chosen(inlet: Inlet) { keeper.set_inlet(keeper.chosen_inlet, inlet) }

fn describe_aim(aim: Aim) -> Text {
  if aim == 0 { return "at the middle" }
  "{aim.abs()}° {if aim > 0 { "clockwise" } else { "counterclockwise" }}"
}

pub view InletControls() {
  live chosen = keeper.aquarium.tank.inlets[keeper.chosen_inlet]

  <section aria-label="Inlets">
    <header>
      <h2>"Inlets"</h2>
      <tabs.Tabs
        id="inlets"
        aria-label="Inlet"
        items={inlet.indexes}
        selected={keeper.chosen_inlet}
        on.select={keeper.choose_inlet(value)}
      >
        view label(index) { {letter_of(index)} }
      </tabs.Tabs>
    </header>
    <tabs.Panel id="inlets" class="sliders">
      <Slider
        label="Flow"
        reading={if @chosen.flow == 0 { "shut" } else { "{@chosen.flow} of {inlet.most_flow}" }}
        setting={@chosen.flow}
        min={0}
        max={inlet.most_flow}
        on.slide={set_chosen(@chosen.with_flow(value))}
      />
      <Slider
        label="Aim"
        reading={describe_aim(@chosen.aim)}
        setting={@chosen.aim}
        min={-inlet.most_aim}
        max={inlet.most_aim}
        on.slide={set_chosen(@chosen.with_aim(value))}
      />
      <Slider
        label="Place"
        reading="{@chosen.place}° from the top"
        setting={@chosen.place}
        min={inlet.least_place}
        max={inlet.most_place}
        on.slide={set_chosen(@chosen.with_place(value))}
      />
    </tabs.Panel>
  </section>
}

view Slider(label: Str, reading: Str, setting: Int, min: Int, max: Int, on.slide: Int) {
  <label class="slider">
    <span>{label}</span>
    <small class="reading">{reading}</small>
    <input
      type="range"
      aria-label={label}
      aria-valuetext={reading}
      min={min}
      max={max}
      value={setting}
      on.input={on.slide(value)}
    />
  </label>
}
