// The aquarium that's on the page, everything that the keeper can do to it, and its saving.
import random
import storage
import widgets/toasts
import ./rules/aquarium { Aquarium }
import ./rules/inlet { Inlet, InletIndex }
import ./rules/post { Offer, Swap }
import ./rules/tank { step_seconds }

// What the keeper does is saved at once, and so is a meal or a knock. The drifting in between is
// saved this often, in seconds.
const save_interval = 3.0

// If the page is open twice, each tab takes up what the other saves, so there's only one aquarium.
live saved = storage.slot("aquarium", Aquarium(), on.outside_change: take_up_saved())

pub var aquarium = @saved.value
var unsaved_seconds = 0.0
var rng = random.new(Random.below(1_000_000_000))

// The inlet that the sliders set, and that food comes from.
pub var chosen_inlet: InletIndex = 0

var watched_id: Size = 0

// The day that the lights are fading on, until its night has been passed.
var ending_day: Size? = none

// The jelly in the close-up.
pub live watched = @aquarium.tank.jellies.first_where(jelly => jelly.id == @watched_id)
  else @aquarium.tank.jellies.first()

pub live offer = @aquarium.offer()

pub live is_night = turn_lights_out.running

pub fn watch(id: Size) { @watched_id = id }

pub fn choose_inlet(index: InletIndex) { @chosen_inlet = index }

pub fn set_inlet(index: InletIndex, inlet: Inlet) {
  catch_up()
  if @aquarium.tank.inlets[index] == inlet { return }
  @aquarium.tank.inlets[index] = inlet
  save_deed()
}

pub fn feed() {
  if @is_night { return }
  catch_up()
  @aquarium.tank.feed(@chosen_inlet, edit @rng)
  save_deed()
}

pub fn feed_by_hand(id: Size) {
  if @is_night { return }
  catch_up()
  if @aquarium.tank.feed_by_hand(id, edit @rng) { save_deed() }
}

pub action turn_lights_out() {
  skip if running

  @ending_day = @aquarium.day
  await sleep(2s)
  end_day()
  await sleep(2.5s)
  tell_news("Good morning.")
}

// Another tab may have ended the day while the lights were still fading here.
fn end_day() {
  catch_up()
  if @ending_day.take() != @aquarium.day { return }
  @aquarium.pass_night()
  save_deed()
}

// A night belongs to the tank that it was chosen for, so it goes when that tank does.
fn call_off_night() {
  turn_lights_out.stop()
  @ending_day = none
}

pub fn rehome(id: Size) -> Bool {
  catch_up()
  has_gone = @aquarium.tank.rehome(id)
  save_deed()
  has_gone
}

pub fn swap(offer: Offer, id: Size) -> Swap {
  catch_up()
  made = @aquarium.swap(offer, id)
  @watched_id = made.came
  save_deed()
  made
}

pub fn decline(offer: Offer) {
  catch_up()
  if @aquarium.decline(offer) { save_deed() }
}

// The tank may have moved on in another window without this one hearing of it. A deed or a night on
// top of the older tank would be saved over that, and undo it.
fn catch_up() {
  @saved.read_again()
  if @saved.found is some(found) and @aquarium.is_behind(found) { take_up_saved() }
}

pub fn start_over() {
  catch_up()
  call_off_night()
  @aquarium = Aquarium {
    ..Aquarium(),
    deeds: @aquarium.deeds,
    tank_number: @aquarium.tank_number + 1,
  }

  @watched_id = 0
  save_deed()
}

// The page calls this on every frame that it's shown, so a long gap is time spent away.
pub fn look_in() {
  now = Clock.now()
  if @aquarium.is_new_visit(now) { catch_up() }
  if @aquarium.look_in(now) {
    save()
    tell_news("Welcome back. A night has passed.")
  }
}

fn tell_news(greeting: Str) {
  latest = @aquarium.diary.first() else return
  mail = if @offer is none { "" } else { " A letter is waiting." }
  toasts.show("{greeting} {latest.sentences().join(" ")}{mail}", duration: 9s)
}

pub fn advance() {
  before = @aquarium.tank.meals_and_knocks()
  @aquarium.advance(edit @rng)
  @unsaved_seconds += step_seconds
  if @unsaved_seconds >= save_interval or @aquarium.tank.meals_and_knocks() != before { save() }
}

fn save_deed() {
  @aquarium.deeds += 1
  save()
}

pub fn save() {
  mine = copy @aquarium
  @saved.change(stored => if not mine.is_behind(stored) { stored = copy mine })
  @unsaved_seconds = 0.0
}

fn take_up_saved() {
  // If what's saved has been cleared or spoiled, the tank that's here is the better one to keep.
  found = @saved.found else return

  // Storage has no lock, so another window may save before it hears of the keeper's last deed.
  if found.is_behind(@aquarium) { return save() }
  if found.tank_number != @aquarium.tank_number { call_off_night() }
  @aquarium = found
  @unsaved_seconds = 0.0
}

// The page may never run again, so a night that has been asked for can't wait for the dark.
task save_on_leaving {
  loop {
    await Window.wait_for(["visibilitychange"])
    if Window.is_visible() { continue }
    end_day()
    save()
  }
}

// A paused tank has no drifting to save, but another window has to know that the keeper is here.
task save_while_watched {
  loop {
    await sleep(1m)
    if Window.is_visible() { save() }
  }
}

task warn_if_unreadable {
  if @saved.is_unreadable {
    toasts.show(
      "Your saved tank couldn't be read, so this is a new one.",
      kind: :warning,
      duration: 0s,
    )
  }
}
