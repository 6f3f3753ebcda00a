// The aquarium that's on the page, and the one save that all of its windows share.
//
// No other file can change the aquarium. They hand a deed to `change` or `attempt`, which catch
// up with the other windows before it and save after it.
import random { Rng }
import storage
import widgets/toasts
import ./rules/aquarium { Aquarium }
import ./rules/tank { step_seconds }

// What the keeper does is saved at once, and so is a meal or a knock. The drifting in between is
// saved this often, in seconds.
const save_interval = 3.0

// If the page is open twice, each tab takes up what the other saves, so there's only one aquarium.
live saved = storage.slot("aquarium", Aquarium(), on.outside_change: take_up_saved())

pub var aquarium = @saved.value
var unsaved_seconds = 0.0

// The luck of the food, as it's released and as it drifts.
var rng = random.new(Random.below(1_000_000_000))

// Does one of the keeper's deeds to the newest aquarium, and saves it. One that fails isn't saved,
// so it has to leave the aquarium as it was.
pub fn change<R: Owned, E>(deed: fn(edit Aquarium, edit Rng) -> R fails E) -> R fails E {
  catch_up()
  outcome = deed(edit @aquarium, edit @rng)
  save_deed()
  outcome
}

// The same, for a deed that returns false if it finds nothing to do.
pub fn attempt(deed: fn(edit Aquarium, edit Rng) -> Bool) {
  catch_up()
  if deed(edit @aquarium, edit @rng) { save_deed() }
}

// Runs the tank for one step.
pub fn advance() {
  before = @aquarium.tank.meals_and_knocks()
  @aquarium.advance(edit @rng)
  @unsaved_seconds += step_seconds
  if @unsaved_seconds >= save_interval or @aquarium.tank.meals_and_knocks() != before { save() }
}

// Notes that the keeper is here, and returns true if a night has passed while they were away.
pub fn look_in() -> Bool {
  now = Clock.now()
  if @aquarium.is_new_visit(now) { catch_up() }
  has_night_passed = @aquarium.look_in(now)
  if has_night_passed { save() }
  has_night_passed
}

// Saves this window's copy, unless the one that's saved is further on.
pub fn save() {
  mine = copy @aquarium
  @saved.change(stored => if not mine.is_behind(stored) { stored = copy mine })
  @unsaved_seconds = 0.0
}

fn save_deed() {
  @aquarium.deeds += 1
  save()
}

// The tank may have moved on in another window without this one hearing of it. A deed or a night on
// top of the older tank would be saved over that, and undo it.
fn catch_up() {
  @saved.read_again()
  if @saved.found is some(found) and @aquarium.is_behind(found) { take_up_saved() }
}

fn take_up_saved() {
  // If what's saved has been cleared or spoiled, the tank that's here is the better one to keep.
  found = @saved.found else return

  // Storage has no lock, so another window may save before it hears of the keeper's last deed.
  if found.is_behind(@aquarium) { return save() }
  @aquarium = found
  @unsaved_seconds = 0.0
}

task save_on_leaving {
  loop {
    await Window.wait_for(["visibilitychange"])
    if Window.is_visible() { continue }
    catch_up()
    save()
  }
}

// A paused tank has no drifting to save, but another window has to know that the keeper is here.
task save_while_watched {
  loop {
    await sleep(1m)
    if Window.is_visible() { save() }
  }
}

task warn_if_unreadable {
  if @saved.is_unreadable {
    toasts.show(
      "Your saved tank couldn't be read, so this is a new one.",
      kind: :warning,
      duration: 0s,
    )
  }
}
