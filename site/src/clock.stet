// The frame loop, and the things that it moves that aren't worth saving: the silt and the light.
import random
import ./keeper
import ./paint/animal { Light }
import ./rules/current { Current }
import ./rules/silt { Mote }

const step_seconds = 0.1

// How long the lights take to fade out or in.
const fade_seconds = 1.2

pub var light = Light { time: 0.0, darkness: 0.0 }
pub var motes: List<Mote> = []
var rng = random.new(1)

task run_tank {
  @motes = silt.scatter(edit @rng)
  var last_frame = await Window.next_frame()
  loop {
    now = await Window.next_frame()
    keeper.look_in()

    // A hidden tab gets no frames, so a long gap counts as a short one.
    seconds = min(now - last_frame, 250.0) / 1000.0
    advance(seconds)
    fade_lights(seconds)
    last_frame = now
  }
}

fn advance(seconds: F64) {
  current = Current(keeper.aquarium.tank.inlets)
  var left = seconds
  while left > 0.0 {
    step = min(left, step_seconds)
    keeper.advance(step)
    for edit mote in @motes { mote.advance(current, step, edit @rng) }
    @light.time += step
    left -= step
  }
}

fn fade_lights(seconds: F64) {
  change = (if keeper.is_night { seconds } else { -seconds }) / fade_seconds
  @light.darkness = (@light.darkness + change).clamp(0.0, 1.0)
}
