// The water's velocity, in tank radii a second.
//
// It's the curl of a stream function, so water never piles up or thins out. That function is
// (1 - r²) times a smooth shape, and so is zero all round the rim. The rim is then a streamline,
// and the water can only slide along the glass, whatever shape the inlets give it.
import ./inlet { Inlet }
import ./vector { Vector }

// How hard an inlet at full flow turns the whole tank, and how fast it drives its own jet.
const swirl_power = 0.06
const jet_power = 0.2

// How much faster the water turns at the rim than it does in the middle.
const rim_shear = 0.3

// A jet is strongest this far from its inlet, and fades over this length and width.
const jet_reach = 0.55
const jet_length = 0.95
const jet_width = 0.62

data Jet { center: Vector, direction: Vector, power: F64 }

pub type Current { swirl: F64, jets: List<Jet> }

// The height and slope of the smooth shape at one point.
data Shape { height: F64, slope: Vector }

pub fn Current.new(inlets: [Inlet]) -> Current {
  var swirl = 0.0, jets = List<Jet>()
  for inlet in inlets {
    (mouth, direction) = (inlet.mouth(), inlet.direction())
    swirl += mouth.cross(direction) * inlet.strength() * swirl_power
    center = mouth + direction * jet_reach
    jets.push(Jet { center, direction, power: inlet.strength() * jet_power })
  }

  Current { swirl, jets }
}

pub fn Current.at(self, point: Vector) -> Vector {
  var height = @swirl * (1.0 + rim_shear * point.dot(point))
  var slope = point * (2.0 * @swirl * rim_shear)
  for jet in @jets {
    shape = jet.shape_at(point)
    height += shape.height
    slope += shape.slope
  }

  velocity(point, Shape { height, slope })
}

// A ridge on one side of the jet and a hollow on the other, which become its two eddies.
fn Jet.shape_at(self, point: Vector) -> Shape {
  sideways = @direction.turned_right()
  offset = point - @center
  along = offset.dot(@direction) / jet_length
  across = offset.dot(sideways) / jet_width
  fade = 1.0 / (1.0 + along * along + across * across)
  peak = @power * fade * fade
  slope_along = -4.0 * peak * fade * across * along * jet_width / jet_length
  slope_across = peak * (1.0 - 4.0 * fade * across * across)
  Shape {
    height: peak * across * jet_width,
    slope: @direction * slope_along + sideways * slope_across,
  }
}

fn velocity(point: Vector, shape: Shape) -> Vector {
  depth = 1.0 - point.dot(point)
  Vector {
    x: depth * shape.slope.y - 2.0 * point.y * shape.height,
    y: 2.0 * point.x * shape.height - depth * shape.slope.x,
  }
}
