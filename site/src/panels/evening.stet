// The day's number, and the switch that ends it.
import icons { Icon }
import ../keeper

pub view Evening() {
  live jellies = keeper.aquarium.tank.jellies
  live fed = @jellies.count(jelly => jelly.condition.is_full())

  <section aria-label="Today">
    <header>
      <h2 id="day">"Day {keeper.aquarium.day}"</h2>
      <small>"{@fed} of {@jellies.size} fed"</small>
    </header>
    <button
      class.primary={@fed == @jellies.size}
      disabled={keeper.is_night}
      on.click={keeper.turn_lights_out()}
    >
      <Icon name={icons.moon}/>
      if keeper.is_night { "The night passes…" } else { "Lights out" }
    </button>
  </section>
}
