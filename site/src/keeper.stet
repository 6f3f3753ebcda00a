// The aquarium that's on the page, and everything that the keeper can do to it.
import random
import ./rules/aquarium { Aquarium }

const step_seconds = 0.1

pub var aquarium = Aquarium()

// Seconds of the tank's own time since the page opened.
pub var time = 0.0

var rng = random.new(Random.below(1_000_000_000))

task run_tank {
  var last_frame = await Window.next_frame()
  loop {
    now = await Window.next_frame()

    // A hidden tab gets no frames, so a long gap counts as a short one.
    advance(min(now - last_frame, 250.0) / 1000.0)
    last_frame = now
  }
}

fn advance(seconds: F64) {
  var left = seconds
  while left > 0.0 {
    step = min(left, step_seconds)
    @aquarium.tank.advance(step, edit @rng)
    @time += step
    left -= step
  }
}
