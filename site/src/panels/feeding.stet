// The button that releases food, and the count of where today's has gone.
import icons { Icon }
import ../keeper
import ../night
import ../rules/food { pinches_a_day }
import ../rules/inlet { letter_of }
import ../store

pub view Feeding() {
  live ledger = store.aquarium.tank.food
  live pinches_left = @ledger.pinches_left()

  <section class="feeding" aria-label="Food">
    <header>
      <h2>"Food"</h2>
      <small id="pinches">"{@pinches_left} of {pinches_a_day} pinches left"</small>
    </header>
    <button class="feed" disabled={@pinches_left == 0 or night.is_dark} on.click={keeper.feed()}>
      <Icon name={icons.sparkles}/>
      if @pinches_left == 0 {
        "No more until morning"
      } else {
        "Release a pinch from {letter_of(keeper.chosen_inlet)}"
      }
    </button>
    <div class="ledger-bar" aria-hidden="true">
      <span class="floating" style.flex-grow={@ledger.floating.size}></span>
      <span class="eaten" style.flex-grow={@ledger.eaten}></span>
      <span class="filtered" style.flex-grow={@ledger.filtered}></span>
    </div>
    <dl class="ledger">
      <div class="floating"><dt>"Floating"</dt><dd>{@ledger.floating.size}</dd></div>
      <div class="eaten"><dt>"Eaten"</dt><dd>{@ledger.eaten}</dd></div>
      <div class="filtered"><dt>"Filtered"</dt><dd>{@ledger.filtered}</dd></div>
    </dl>
  </section>
}
