// The steps that give a jelly up for good. Each asks first.
import widgets/dialog
import widgets/toasts
import ./keeper
import ./rules/letters
import ./rules/names { name_of }
import ./rules/post { Offer }
import ./rules/remarks

pub action ask_to_rehome(id: Size) {
  skip if running

  name = name_of(id)
  detail = "That makes room for a hatchling, but {name} won't come back."
  if await dialog.confirm(
    "Send {name} to another aquarium?",
    detail: detail,
    accept: "Send {name}",
  ) {
    if keeper.rehome(id) { toasts.show("{name} has gone to a new home.") }
  }
}

// The tank goes on while the question is open, so the answer is for just this offer and this jelly.
pub action ask_to_swap(offer: Offer, id: Size) {
  skip if running

  (name, letter) = (name_of(id), offer.letter())
  detail = "They send {letters.sends(letter).lower_ascii()}. {name} won't come back."
  if await dialog.confirm(
    "Send {name} to {letter.sender}?",
    detail: detail,
    accept: "Swap {name}",
  ) {
    made = keeper.swap(offer, id) catch refusal {
      toasts.show(
        "Nothing was swapped. {remarks.on_refusal(refusal, id)}",
        kind: :warning,
        duration: 9s,
      )
      return
    }

    toasts.show("{name} has gone to {letter.sender}, and {name_of(made.came)} has come.")
  }
}

pub action ask_to_start_over() {
  skip if running

  detail = "These jellies and your diary will be gone for good."
  if await dialog.confirm(
    "Start a new tank?",
    detail: detail,
    accept: "Start over",
    is_destructive: true,
  ) {
    keeper.start_over()
  }
}
