// The two handles by which an inlet is dragged, and the settings that a drag gives it.
import ./inlet { Inlet }
import ./vector { Vector }

// The knob slides round the rim. The tip of the arrow sets both the aim and the flow.
pub type Handle = knob | tip

const knob_radius = 1.05

// The arrow is this long when the inlet is shut, and grows by this much with each step of flow.
const shut_length = 0.16
const length_per_flow = 0.042

pub fn Handle.position(self, inlet: Inlet) -> Vector {
  match self {
    :knob => inlet.mouth() * knob_radius
    :tip => inlet.mouth() + inlet.direction() * (shut_length + length_per_flow * F64(inlet.flow))
  }
}

// The inlet whose handle is as near to `point` as its limits allow.
pub fn Handle.dragged_to(self, point: Vector, inlet: Inlet) -> Inlet {
  match self {
    :knob => inlet.with_place(nearest(point.bearing().to_degrees().floor_mod(360.0)))
    :tip => {
      (arrow, inward) = (point - inlet.mouth(), inlet.mouth() * -1.0)
      aim = arrow.cross(inward).atan2(arrow.dot(inward)).to_degrees()
      flow = (arrow.length() - shut_length) / length_per_flow
      inlet.with_aim(nearest(aim)).with_flow(nearest(flow))
    }
  }
}

fn nearest(number: F64) -> Int { number.round().to_int_clamped() }
