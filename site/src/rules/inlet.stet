// The inlets that the keeper aims. Their settings are whole numbers, as the sliders show them.
import json { Json }
import ./vector { Vector }

// An inlet can be moved anywhere on the rim, except over the drain.
pub const least_place = 25
pub const most_place = 335
pub const most_aim = 80
pub const most_flow = 10

// Degrees clockwise from the top of the tank.
pub type Place = Int where least_place <= it <= most_place

// Degrees away from pointing at the middle. A positive aim turns the water clockwise.
pub type Aim = Int where -most_aim <= it <= most_aim

pub type Flow = Int where 0 <= it <= most_flow

pub data Inlet { place: Place, aim: Aim, flow: Flow }
pub Inlet is Json

pub type Inlets = [Inlet; 3]
pub type InletIndex = Int where 0 <= it < 3
pub const indexes: List<InletIndex> = [0, 1, 2]

pub fn Inlet.mouth(self) -> Vector { Vector.toward(F64(@place).to_radians()) }

pub fn Inlet.direction(self) -> Vector { Vector.toward(F64(@place + 180 - @aim).to_radians()) }

pub fn Inlet.is_below(self, other: Inlet) -> Bool {
  (@place - 180).abs() < (other.place - 180).abs()
}

// The flow as a share of the most that an inlet can give.
pub fn Inlet.strength(self) -> F64 { F64(@flow) / F64(most_flow) }

pub fn letter_of(index: InletIndex) -> Str { ["A", "B", "C"][index] }

// Each of these takes the nearest setting that there is.
pub fn Inlet.with_place(self, degrees: Int) -> Inlet {
  Inlet { ..self, place: degrees.clamp(least_place, most_place) }
}

pub fn Inlet.with_aim(self, degrees: Int) -> Inlet {
  Inlet { ..self, aim: degrees.clamp(-most_aim, most_aim) }
}

pub fn Inlet.with_flow(self, flow: Int) -> Inlet {
  Inlet { ..self, flow: flow.clamp(0, most_flow) }
}
