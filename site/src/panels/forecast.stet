// Says how the inlets suit the keeper's jellies, a moment after either changes.
import ../keeper
import ../rules/advice { advice_on }
import ../rules/forecast { Forecast, Verdict }
import ../rules/inlet { letter_of }
import ../rules/names { listed }
import ../rules/trial { Trial }
import ../store

// Each slice of a trial waits for the page to be drawn, so a few long ones finish sooner than many.
const steps_at_a_time = 120

var latest: Forecast? = none
var is_stale = true
var shows_paths = false

// The forecast that's to be drawn on the tank, if any.
pub live drawn = if @shows_paths { @latest } else { none }

// A change to any of these calls for a new trial. Drifting and feeding change none of them.
live inlets = store.aquarium.tank.inlets
live day = store.aquarium.day
live residents = store.aquarium.tank.jellies.map(jelly => jelly.id)
live tank_number = store.aquarium.tank_number

pub fn toggle_paths() { @shows_paths = not @shows_paths }

task try_inlets {
  restart on @inlets, keeper.chosen_inlet, @day, @residents, @tank_number

  @is_stale = true
  var trial = Trial(store.aquarium.tank, keeper.chosen_inlet)
  loop {
    await sleep(4ms)
    if trial.run(steps_at_a_time) is some(finished) {
      @latest = finished
      @is_stale = false
      return
    }
  }
}

pub view ForecastPanel() {
  <section class="forecast" aria-label="Forecast">
    <header>
      <h2>"Forecast"</h2>
      <label class="paths">
        <input type="checkbox" role="switch" checked={edit @shows_paths}/>
        "Show paths"
      </label>
    </header>
    <small class="horizon">"Your jellies, over the next two minutes"</small>
    <dl class.stale={@is_stale} aria-live="polite">
      <Line name="Adults" kind="adult" verdict={@latest?.adults}/>
      <Line name="Hatchlings" kind="hatchling" verdict={@latest?.hatchlings}/>
      <Line name="Gooseberries" kind="gooseberry" verdict={@latest?.gooseberries}/>
      <div>
        <dt class="prey">"Food from {letter_of(keeper.chosen_inlet)}"</dt>
        <dd>
          if @latest is some(latest) { "{latest.percent_filtered}% down the drain" } else { "…" }
        </dd>
      </div>
    </dl>
    <p class="advice" class.stale={@is_stale}>
      if @latest is some(latest) {
        if not latest.knocked.is_empty() {
          <span class="knocked">"{listed(latest.knocked)} would be knocked. "</span>
        }

        {advice_on(latest)}
      }
    </p>
  </section>
}

view Line(name: Str, kind: Literal, verdict: Verdict?) {
  <div>
    <dt class={kind}>{name}</dt>
    if verdict is some(known) {
      <dd class="verdict-{known.name}">{known.words}</dd>
    } else {
      <dd>"…"</dd>
    }
  </div>
}
