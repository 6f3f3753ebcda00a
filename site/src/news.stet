// The morning's news: what the diary says of the night, and whether there's a letter.
import widgets/toasts
import ./store

pub fn tell(greeting: Str) {
  latest = store.aquarium.diary.first() else return
  mail = if store.aquarium.offer() is none { "" } else { " A letter is waiting." }
  toasts.show("{greeting} {latest.sentences().join(" ")}{mail}", duration: 9s)
}
