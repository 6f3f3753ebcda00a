// What a jelly can feel, and how it steers. It has no eyes, so it only knows what touches it.
import ./glass
import ./paddles { Stroke }
import ./vector { Vector }

pub type ThingKind = wall | jelly | speck

// Something in the tank, as a round body. The wall is the point of the glass that's nearest.
pub data Thing { kind: ThingKind, center: Vector, radius: F64 = 0.0 }

// The jelly that's doing the feeling. `facing` is a unit vector, from its middle to its mouth.
pub data Body { center: Vector, radius: F64, facing: Vector }

pub fn Body.touches(self, thing: Thing) -> Bool {
  @center.distance_to(thing.center) <= @radius + thing.radius + glass.contact_gap
}

pub fn Body.felt_among(self, things: [Thing]) -> List<Thing> {
  things.filter(thing => @touches(thing))
}

pub fn Body.nearest_wall(self) -> Thing {
  Thing { kind: :wall, center: Vector.toward(@center.bearing()) }
}

// The stroke that a jelly chooses. It can be given everything in the tank.
pub fn Body.steer(self, things: [Thing]) -> Stroke {
  claim if things.all(thing => not @touches(thing)) { result == :ahead }

  @react(@felt_among(things))
}

// Wherever a thing comes in the list, it makes no difference unless it's touching.
pub proof fn only_touch_steers(body: Body, before: [Thing], distant: Thing, after: [Thing]) {
  require not body.touches(distant)
  require before.size + after.size < Size.max_items()
  claim body.steer(before + [distant] + after) == body.steer(before + after)
}

// The glass matters most, then food, and then a neighbor that's in the way.
fn Body.react(self, touching: [Thing]) -> Stroke {
  if touching.first_where(thing => thing.kind == :wall) is some(wall) { return @avoid(wall) }
  if touching.first_where(thing => thing.kind == :speck) is some(speck) { return @approach(speck) }
  if touching.first_where(thing => @is_ahead(thing)) is some(neighbor) { return @avoid(neighbor) }
  :ahead
}

fn Body.is_ahead(self, thing: Thing) -> Bool { @facing.dot(thing.center - @center) > 0.0 }

fn Body.is_on_right(self, thing: Thing) -> Bool { @facing.cross(thing.center - @center) > 0.0 }

fn Body.approach(self, thing: Thing) -> Stroke {
  if @is_on_right(thing) { :right } else { :left }
}

fn Body.avoid(self, thing: Thing) -> Stroke {
  if not @is_ahead(thing) { :ahead } else if @is_on_right(thing) { :left } else { :right }
}
