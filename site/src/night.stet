// The night, which passes when the keeper turns the lights out, or has been away.
import ./news
import ./store

// The tank's number and the day that the lights are fading on, until that night has been passed.
var ending: (Size, Size)? = none

live tank_number = store.aquarium.tank_number

pub live is_dark = turn_lights_out.running

pub action turn_lights_out() {
  skip if running

  @ending = (@tank_number, store.aquarium.day)
  await sleep(2s)
  end_day()
  await sleep(2.5s)
  news.tell("Good morning.")
}

// Another window may have ended the day, or started over, while the lights were fading here.
fn end_day() {
  store.attempt((aquarium, _) => {
    is_same_day = @ending.take() == (aquarium.tank_number, aquarium.day)
    if is_same_day { aquarium.pass_night() }
    is_same_day
  })
}

pub fn call_off() {
  turn_lights_out.stop()
  @ending = none
}

// The page calls this on every frame that it's shown, so a long gap is time spent away.
pub fn pass_if_away() {
  if store.look_in() { news.tell("Welcome back. A night has passed.") }
}

// A night belongs to the tank that it was chosen for, so it goes when that tank does.
task call_off_for_new_tank {
  restart on @tank_number

  call_off()
}

// The page may never run again, so a night that has been asked for can't wait for the dark.
task end_day_on_leaving {
  loop {
    await Window.wait_for(["visibilitychange"])
    if @ending is not none and not Window.is_visible() { end_day() }
  }
}
