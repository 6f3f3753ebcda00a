// Motes of silt, which follow the water exactly and so show where it goes. They aren't food, and
// nothing else in the tank knows of them.
import math { pi, tau }
import random { Rng }
import ./current { Current }
import ./glass
import ./vector { Vector }

const mote_count = 520
const life_seconds = 9.0

pub data Mote { position: Vector, velocity: Vector = Vector {}, age: F64 }

pub fn scatter(edit rng: Rng) -> List<Mote> {
  List.filled_by(mote_count, _ => Mote {
    position: anywhere(edit rng),
    age: rng.float() * life_seconds,
  })
}

fn anywhere(edit rng: Rng) -> Vector {
  Vector.toward(rng.float() * tau) * (0.99 * rng.float().sqrt())
}

// A mote fades in and out, and then starts again somewhere else, which keeps them evenly spread.
pub fn Mote.visibility(self) -> F64 { (@age / life_seconds * pi).sin() }

pub fn Mote.advance(edit self, current: Current, seconds: F64, edit rng: Rng) {
  claim glass.holds(@position, 0.0)

  @age += seconds
  if @age >= life_seconds { self = Mote { position: anywhere(edit rng), age: 0.0 } }
  @velocity = current.at(@position + @velocity * (seconds / 2.0))
  @position = glass.confine(@position + @velocity * seconds, 0.0)
}
