// A magnified picture of the jelly that's being watched, and how it's doing.
import browser
import ../clock
import ../keeper
import ../night
import ../paint/animal
import ../paint/shapes { start_frame }
import ../partings
import ../rules/jelly { Jelly }
import ../rules/names { name_of }
import ../rules/remarks
import ../store

fn animate(canvas: HTMLCanvasElement) {
  pen = canvas.get_context("2d") else return
  loop {
    if keeper.watched is some(jelly) {
      start_frame(canvas, pen, animal.reach(jelly) * 1.08)
      animal.draw(pen, jelly, clock.light)
    }

    _ = await Window.next_frame()
  }
}

pub view CloseUp(jelly: Jelly) {
  live name = name_of(jelly.id)

  <article class="close-up" aria-label="Close-up">
    <canvas
      id="portrait"
      role="img"
      aria-label="{@name}, magnified"
      on.mount={await animate(element)}
    ></canvas>
    <hgroup>
      <h3>{@name}</h3>
      <small>"{jelly.condition.length} mm {jelly.condition.kind().name}"</small>
      <small class="doing">{remarks.doing(jelly.stroke)}</small>
    </hgroup>
    <p>"{remarks.on_paddles(jelly.condition)}."</p>
    <p class="tonight">
      {remarks.on_tonight(jelly.condition, store.aquarium.tank.will_have_young(jelly.id))}
    </p>
    if store.aquarium.tank.hindrance_to_feeding(jelly) is some(hindrance) {
      <p class="hindrance">{remarks.on_hindrance(hindrance)}</p>
    } else {
      <button
        class="link by-hand"
        disabled={night.is_dark}
        on.click={keeper.feed_by_hand(jelly.id)}
      >
        "Feed {@name} by hand"
      </button>
    }

    if keeper.offer is some(offer) {
      lacks = offer.letter().lacks(jelly.condition)
      if lacks.is_empty() {
        <button class="link" on.click={partings.ask_to_swap(offer, jelly.id)}>
          "Offer {@name} for the swap"
        </button>
      } else {
        <p class="lacks">{remarks.on_lacks(lacks)}</p>
      }
    }

    if not store.aquarium.tank.has_room() {
      <button class="link" on.click={partings.ask_to_rehome(jelly.id)}>
        "Find {@name} a new home"
      </button>
    }
  </article>
}
