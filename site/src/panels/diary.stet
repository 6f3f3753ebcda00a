// The keeper's diary, with the latest day first.
import ../keeper
import ../store

pub view Diary() {
  if store.aquarium.diary.is_empty() {
    <p class="blank">
      "Nothing yet. Feed the jellies, turn the lights out, and see what the night brings."
    </p>
  } else {
    <ol class="diary" aria-label="Diary">
      for entry in store.aquarium.diary {
        <li>
          <header>
            <h3>"Day {entry.day}"</h3>
            <small>"{entry.eaten} eaten, {entry.filtered} filtered"</small>
          </header>
          <p>{entry.sentences().join(" ")}</p>
        </li>
      }
    </ol>
  }
}
