// The day's number, and the switch that ends it.
import icons { Icon }
import ../keeper
import ../night
import ../store

pub view Evening() {
  live jellies = store.aquarium.tank.jellies
  live fed = @jellies.count(jelly => jelly.condition.is_full())

  <section aria-label="Today">
    <header>
      <h2 id="day">"Day {store.aquarium.day}"</h2>
      <small>"{@fed} of {@jellies.size} fed"</small>
    </header>
    <button
      class.primary={@fed == @jellies.size}
      disabled={night.is_dark}
      on.click={night.turn_lights_out()}
    >
      <Icon name={icons.moon}/>
      if night.is_dark { "The night passes…" } else { "Lights out" }
    </button>
  </section>
}
