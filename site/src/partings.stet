// The two steps that can't be undone. Each asks first.
import widgets/dialog
import widgets/toasts
import ./keeper
import ./rules/names { name_of }

pub action ask_to_rehome(id: Size) {
  skip if running

  name = name_of(id)
  detail = "That makes room for a hatchling, but {name} won't come back."
  if await dialog.confirm(
    "Send {name} to another aquarium?",
    detail: detail,
    accept: "Send {name}",
  ) {
    if keeper.rehome(id) { toasts.show("{name} has gone to a new home.") }
  }
}

pub action ask_to_start_over() {
  skip if running

  detail = "These jellies and your diary will be gone for good."
  if await dialog.confirm(
    "Start a new tank?",
    detail: detail,
    accept: "Start over",
    is_destructive: true,
  ) {
    keeper.start_over()
  }
}
