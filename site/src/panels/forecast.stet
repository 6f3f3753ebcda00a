// Says how the inlets suit each kind of animal, a moment after they change.
import ../keeper
import ../rules/forecast { Forecast, Trial, Verdict }
import ../rules/inlet { letter_of }

const steps_at_a_time = 30

var latest: Forecast? = none
var is_stale = true
var shows_paths = false

// The forecast that's to be drawn on the tank, if any.
pub live drawn = if @shows_paths { @latest } else { none }

live inlets = keeper.aquarium.tank.inlets

pub fn toggle_paths() { @shows_paths = not @shows_paths }

task try_inlets {
  restart on @inlets, keeper.chosen_inlet

  @is_stale = true
  var trial = Trial(@inlets, keeper.chosen_inlet)
  loop {
    await sleep(4ms)
    if trial.run(steps_at_a_time) is some(finished) {
      @latest = finished
      @is_stale = false
      return
    }
  }
}

pub view Outlook() {
  <section class="forecast" aria-label="Forecast">
    <header>
      <h2>"Forecast"</h2>
      <label class="paths">
        <input type="checkbox" role="switch" checked={edit @shows_paths}/>
        "Show paths"
      </label>
    </header>
    <dl class.stale={@is_stale} aria-live="polite">
      <Line name="Adults" kind="adult" verdict={@latest?.adults}/>
      <Line name="Hatchlings" kind="hatchling" verdict={@latest?.hatchlings}/>
      <div>
        <dt class="prey">"Food from {letter_of(keeper.chosen_inlet)}"</dt>
        <dd>
          if @latest is some(latest) { "{latest.percent_filtered}% down the drain" } else { "…" }
        </dd>
      </div>
    </dl>
    <p class="advice">
      if @latest is some(latest) { {forecast.advice(latest.adults, latest.hatchlings)} }
    </p>
  </section>
}

view Line(name: Str, kind: Literal, verdict: Verdict?) {
  <div>
    <dt class={kind}>{name}</dt>
    if verdict is some(known) {
      <dd class="verdict-{known.name}">{known.words}</dd>
    } else {
      <dd>"…"</dd>
    }
  </div>
}
