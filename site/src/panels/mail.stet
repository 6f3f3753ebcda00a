// The letter that's waiting, if there is one, and how many swaps have been made.
import ../keeper
import ../partings
import ../rules/letters
import ../rules/names { listed, name_of }
import ../rules/post { Offer, first_letter_day }
import ../store

pub view Mail() {
  if keeper.offer is some(offer) {
    <Waiting offer={offer}/>
  } else if store.aquarium.day < first_letter_day {
    <p class="blank">"Other aquariums will write to offer swaps, from day {first_letter_day}."</p>
  } else {
    <p class="blank">"No letter is waiting. The next comes after the night."</p>
  }

  <small id="swaps">"{store.aquarium.post.swaps.with_noun("swap", "swaps")} made"</small>
}

view Waiting(offer: Offer) {
  live letter = offer.letter()
  live fitting = store.aquarium.tank.jellies
    .filter(jelly => @letter.lacks(jelly.condition).is_empty())
    .map(jelly => jelly.id)

  <article class="letter" aria-label="Letter">
    <h3>{@letter.sender}</h3>
    <p>"“{@letter.line}”"</p>
    <dl>
      <dt>"Wants"</dt>
      <dd>"{letters.wants(@letter)}, with no torn paddle"</dd>
      <dt>"Sends"</dt>
      <dd>{letters.sends(@letter)}</dd>
      <dt>"Who fits"</dt>
      <dd>
        if @fitting.is_empty() { "Nobody yet" } else { {listed(@fitting)} }
      </dd>
    </dl>
    <div class="row">
      for id in @fitting {
        <button class="small" on.click={partings.ask_to_swap(offer, id)}>
          "Offer {name_of(id)}"
        </button>
      }

      <button class="ghost small" on.click={keeper.decline(offer)}>"Decline"</button>
    </div>
  </article>
}
