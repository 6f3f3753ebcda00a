// The frame loop, and the things that it moves that aren't worth saving: the silt and the light.
import random
import ./keeper
import ./night
import ./paint/animal { Light }
import ./rules/current { Current }
import ./rules/silt { Mote }
import ./rules/tank { step_seconds }
import ./store

// How long the lights take to fade out or in.
const fade_seconds = 1.2

pub table Pace | label: Str           | speed: F64 {
  paused       | "Pause"              | 0.0
  gentle       | "Real time"          | 1.0
  hurried      | "Four times as fast" | 4.0
}

pub var pace = first_pace()
pub var light = Light { time: 0.0, darkness: 0.0 }
pub var motes: List<Mote> = []
var rng = random.new(1)

// The tank's time that has gone by since its last step.
var spare_seconds = 0.0

pub live share_of_step = @spare_seconds / step_seconds

fn first_pace() -> Pace {
  if Window.matches_media("(prefers-reduced-motion: reduce)") { :paused } else { :gentle }
}

pub fn set_pace(pace: Pace) {
  @pace = pace
  if pace != :paused { return }

  // Every window shows the tank just as its last step left it.
  @spare_seconds = 0.0
  store.save()
}

pub fn toggle_pace(pace: Pace) {
  set_pace(if @pace == pace { :gentle } else { pace })
}

task run_tank {
  @motes = silt.scatter(edit @rng)
  var last_frame = await Window.next_frame()
  loop {
    now = await Window.next_frame()
    night.pass_if_away()

    // A hidden tab gets no frames, so a long gap counts as a short one.
    seconds = min(now - last_frame, 250.0) / 1000.0
    advance_tank(seconds * @pace.speed)
    advance_silt(seconds * @pace.speed)

    // The shimmer isn't hurried, since it would turn into a flicker.
    if @pace != :paused { @light.time += seconds }
    fade_lights(seconds)
    last_frame = now
  }
}

fn advance_tank(seconds: F64) {
  @spare_seconds += seconds
  while @spare_seconds >= step_seconds {
    store.advance()
    @spare_seconds -= step_seconds
  }
}

fn advance_silt(seconds: F64) {
  current = Current(store.aquarium.tank.inlets)
  var left = seconds
  while left > 0.0 {
    step = min(left, step_seconds)
    for edit mote in @motes { mote.advance(current, step, edit @rng) }
    left -= step
  }
}

fn fade_lights(seconds: F64) {
  change = (if night.is_dark { seconds } else { -seconds }) / fade_seconds
  @light.darkness = (@light.darkness + change).clamp(0.0, 1.0)
}
