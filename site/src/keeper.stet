// The aquarium that's on the page, and everything that the keeper can do to it.
import random
import widgets/toasts
import ./paint/animal { Light }
import ./rules/aquarium { Aquarium }
import ./rules/current { Current }
import ./rules/inlet { Inlet, InletIndex }
import ./rules/silt { Mote }

const step_seconds = 0.1

// How long the lights take to fade out or in.
const fade_seconds = 1.2

pub var aquarium = Aquarium()

// Seconds of the tank's own time since the page opened.
var time = 0.0

var rng = random.new(Random.below(1_000_000_000))

pub var motes: List<Mote> = []

// The inlet that the sliders set, and that food comes from.
pub var chosen_inlet: InletIndex = 0

var watched_id: Size = 0

// The jelly in the close-up.
pub live watched = @aquarium.tank.jellies.first_where(jelly => jelly.id == @watched_id)
  else @aquarium.tank.jellies.first()

pub fn watch(id: Size) { @watched_id = id }

pub fn choose_inlet(index: InletIndex) { @chosen_inlet = index }

pub fn set_inlet(index: InletIndex, inlet: Inlet) { @aquarium.tank.inlets[index] = inlet }

pub fn feed() {
  if not @is_night { @aquarium.tank.feed(@chosen_inlet, edit @rng) }
}

pub live is_night = turn_lights_out.running

// This runs from 0 in the day to 1 in the night.
var darkness = 0.0

pub live light = Light { time: @time, darkness: @darkness }

pub action turn_lights_out() {
  skip if running

  await sleep(2s)
  @aquarium.pass_night()
  await sleep(2.5s)
  tell_news("Good morning.")
}

fn tell_news(greeting: Str) {
  latest = @aquarium.diary.first() else return
  toasts.show("{greeting} {latest.sentences().join(" ")}", duration: 9s)
}

task run_tank {
  @motes = silt.scatter(edit @rng)
  var last_frame = await Window.next_frame()
  loop {
    now = await Window.next_frame()

    // A hidden tab gets no frames, so a long gap counts as a short one.
    seconds = min(now - last_frame, 250.0) / 1000.0
    advance(seconds)
    fade_lights(seconds)
    last_frame = now
  }
}

fn advance(seconds: F64) {
  current = Current(@aquarium.tank.inlets)
  var left = seconds
  while left > 0.0 {
    step = min(left, step_seconds)
    @aquarium.tank.advance(step, edit @rng)
    for edit mote in @motes { mote.advance(current, step, edit @rng) }
    @time += step
    left -= step
  }
}

fn fade_lights(seconds: F64) {
  change = (if @is_night { seconds } else { -seconds }) / fade_seconds
  @darkness = (@darkness + change).clamp(0.0, 1.0)
}
