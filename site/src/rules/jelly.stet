// One comb jelly, as it drifts, swims and meets the glass.
import json { Json }
import math { pi, tau }
import ./condition { Condition, Kind, Night }
import ./current { Current }
import ./drift { Drifter }
import ./glass
import ./paddles { Paddles, Stroke }
import ./senses { Body, Thing }
import ./vector { Vector }

// With all its paddles beating, a jelly swims this many tank radii a second.
const swim_speed = 0.009

// With all of one side's paddles beating, it turns this many radians a second.
const turn_speed = 0.7

// It keeps to a stroke for this many seconds before it feels around again.
const stroke_seconds = 0.6

// After a knock it goes limp, and then has a moment to turn away before the glass tears it again.
pub const limp_seconds = 1.5
const knock_seconds = 5.0

// How quickly two jellies that overlap are eased apart.
const jostle_rate = 0.12

pub type Jelly {
  pub readonly id: Size,
  pub readonly condition: Condition,
  pub readonly center: Vector,
  pub readonly heading: F64,
  pub readonly stroke: Stroke = :ahead,
  pub readonly knocks: Int = 0,
  pub readonly since_knock: F64 = knock_seconds,
  since_stroke: F64 = 0.0,
}
  // The whole animal is always inside the glass.
  claim glass.holds(@center, @condition.radius())

pub Jelly is Json

pub fn Jelly.new(id: Size, condition: Condition, near: Vector, heading: F64) -> Jelly {
  Jelly { id, condition, center: glass.confine(near, condition.radius()), heading }
}

pub fn Jelly.radius(self) -> glass.Radius { @condition.radius() }

pub fn Jelly.has_lobes(self) -> Bool { @condition.kind() == :adult }

pub fn Jelly.body(self) -> Body {
  Body { center: @center, radius: @radius(), facing: Vector.toward(@heading) }
}

pub fn Jelly.as_thing(self) -> Thing { Thing { kind: :jelly, center: @center, radius: @radius() } }

// A lobed adult traps food between its lobes, and any other jelly wherever its tentacles reach.
pub fn Jelly.mouth(self) -> (Vector, F64) {
  // The whole trap lies within the jelly's own circle. The prover can't follow the heading's sine.
  tested claim if @heading.abs() < 1e6 {
    @center.distance_to(result.0) + result.1 <= @radius() + 1e-9
  }

  if not @has_lobes() { return (@center, @radius()) }
  (@center + Vector.toward(@heading) * (@radius() * 0.3), @radius() * 0.7)
}

pub fn Jelly.swallow(edit self) {
  require not @condition.is_full()

  @condition.meals += 1
}

// Moves the jelly on by `seconds`. `others` is everything else that's in the water.
pub fn Jelly.advance(edit self, current: Current, others: [Thing], seconds: F64) {
  claim @id == old @id and @condition.meals == old @condition.meals
  claim @condition.species == old @condition.species and @condition.length == old @condition.length
  claim @condition.good_nights == old @condition.good_nights
  claim @condition.came_by_swap == old @condition.came_by_swap

  // Only the glass, or the drain that's set in it, ever tears a paddle.
  claim glass.is_touching(@center, @radius()) or @condition.paddles == old @condition.paddles

  // It's knocked whenever it touches the glass, unless it was in the last five seconds.
  spec before = old self
  spec rested = min(before.since_knock + seconds, 5.0)
  claim if rested >= 5.0 and glass.is_touching(@center, @radius()) {
    @knocks == before.knocks + 1 and @since_knock == 0.0 and @is_torn_from(before.condition.paddles)
  } else {
    @knocks == before.knocks
      and identical(@since_knock, rested)
      and @condition.paddles == before.condition.paddles
  }

  // Its own swimming and turning come from the paddles that are intact and beating.
  spec felt = before.body().felt_among(others)
  spec stroke = before.next_stroke(felt, seconds)
  spec effort = effort_of(before.condition.paddles, stroke)
  claim identical(@center, before.center_after(current, felt, effort.speed, seconds))
  claim identical(@heading, before.heading_after(current, effort.turn, seconds))
  claim @stroke == (if @knocks > before.knocks { :halted } else { stroke })

  // It never keeps to a stroke for long, so a turn ends soon after the touch that began it.
  claim identical(
    @since_stroke,
    if before.is_set_on_stroke(seconds) { before.since_stroke + seconds } else { 0.0 },
  )

  touching = @body().felt_among(others)
  @choose_stroke(touching, seconds)
  @move(current, touching, seconds)
  @since_knock = min(@since_knock + seconds, knock_seconds)
  if @since_knock >= knock_seconds and glass.is_touching(@center, @radius()) { @knock() }
}

// The jelly as `advance` leaves it, which a claim can speak of.
pub fn Jelly.advanced(self, current: Current, others: [Thing], seconds: F64) -> Jelly {
  var later = self
  later.advance(current, others, seconds)
  later
}

// The jelly as it is, but a share of the way to where it's about to be.
pub fn Jelly.partway_to(self, next: Jelly, share: F64) -> Jelly {
  center = glass.confine(@center + (next.center - @center) * share, @radius())
  turn = (next.heading - @heading + pi).floor_mod(tau) - pi
  Jelly { ..self, center, heading: @heading + turn * share }
}

// What isn't touching a jelly makes no difference to it of any kind, however much there is.
pub proof fn only_touch_matters(jelly: Jelly, current: Current, others: [Thing], seconds: F64) {
  spec touching = others.filter(thing => jelly.is_against(thing))
  claim identical(
    jelly.advanced(current, others, seconds),
    jelly.advanced(current, touching, seconds),
  )

  prove identical(jelly.body().felt_among(others), jelly.body().felt_among(touching))
}

fn Jelly.choose_stroke(edit self, others: [Thing], seconds: F64) {
  @since_stroke += seconds
  if @since_knock < limp_seconds or @since_stroke < stroke_seconds { return }
  body = @body()
  @stroke = body.steer([body.nearest_wall()] + others)
  @since_stroke = 0.0
}

fn Jelly.move(edit self, current: Current, others: [Thing], seconds: F64) {
  body = @body()
  carried = drifter_of(@condition.kind()).velocity(current, body.center, body.radius, seconds)
  thrust = @condition.paddles.thrust(@stroke)
  swum = body.facing * (swim_speed * thrust)
  wanted = body.center + (carried + swum + jostle(body, others)) * seconds
  @center = glass.confine(wanted, @radius())

  // Only one side beats in a turn, so a whole side is half of the thrust.
  spin = tumble(body, current) + turning(@stroke) * (2.0 * thrust)
  @heading = (@heading + spin * seconds).floor_mod(tau)
}

table drifter_of(kind: Kind) -> Drifter {
  :hatchling  => :hatchling
  :adult      => :adult
  :gooseberry => :gooseberry
}

table turning(stroke: Stroke) -> F64 {
  :left  => -turn_speed
  :right => turn_speed
  else   => 0.0
}

// The water turns a body when it carries one end of it faster than the other.
fn tumble(body: Body, current: Current) -> F64 {
  half = body.facing * body.radius
  difference = current.at(body.center + half) - current.at(body.center - half)
  body.facing.cross(difference) / (2.0 * body.radius)
}

fn jostle(body: Body, others: [Thing]) -> Vector {
  var push = Vector {}
  for other in others {
    if other.kind != :jelly { continue }
    away = body.center - other.center
    overlap = body.radius + other.radius - away.length()
    if overlap > 0.0 { push += away.direction() * (overlap * jostle_rate) }
  }

  push
}

// Tears the paddles that met the glass: two of them, or a whole side's width on the drain.
fn Jelly.knock(edit self) {
  claim @is_torn_from(old @condition.paddles)

  (facing, outward) = (Vector.toward(@heading), @center.direction())
  first_row = if facing.cross(outward) > 0.0 { 0 } else { 4 }
  seat = (3.5 + 3.5 * facing.dot(outward)).to_int_clamped(0, paddles.row_size - 2)
  if glass.is_on_drain(@center, @radius()) {
    for i in 0..4 {
      invariant @condition.paddles.is_no_better_than(old @condition.paddles)
      invariant @condition.paddles.torn_count() <= (old @condition.paddles).torn_count() + i
      invariant if (old @condition.paddles).torn_count() == 0 {
        @condition.paddles.torn_count() == i and every row: paddles.Row {
          row < first_row + i or @condition.paddles.tear_at(row, seat) == 0
        }
      }

      @condition.paddles.tear(first_row + i, seat, paddles.deepest_tear)
    }
  } else {
    row = first_row + @knocks.floor_mod(4)
    @condition.paddles.tear(row, seat, 3)
    @condition.paddles.tear(row, seat + 1, 2)
  }

  @knocks += 1
  @since_knock = 0.0
  @stroke = :halted
}

// The jelly just as it is, but hungry.
pub fn Jelly.for_trial(self) -> Jelly {
  Jelly { ..self, condition: Condition { ..@condition, meals: 0 } }
}

pub fn Jelly.after_night(self, night: Night) -> Jelly {
  claim result.id == @id and result.condition.is_morning_after(@condition, night)

  rested = @condition.after_night(night)
  if @condition.only_mends(night) { return Jelly { ..self, condition: rested } }

  // A jelly that has grown is moved in a little, so that it doesn't wake up against the glass.
  Jelly(@id, rested, @center * ((1.0 - rested.radius()) / (1.0 - @radius())), @heading)
}

// The rest of this file says what `advance` has to do. It's kept apart from the code that does it,
// so that one slip can't change both.

spec fn Jelly.is_set_on_stroke(self, seconds: F64) -> Bool {
  @since_knock < 1.5 or @since_stroke + seconds < 0.6
}

spec fn Jelly.next_stroke(self, others: [Thing], seconds: F64) -> Stroke {
  if @is_set_on_stroke(seconds) { return @stroke }
  @body().steer([@body().nearest_wall()] + others)
}

// Where it ends up if it swims mouth first at `speed`.
spec fn Jelly.center_after(
  self,
  current: Current,
  others: [Thing],
  speed: F64,
  seconds: F64,
) -> Vector {
  drifter = match @condition.species {
    :gooseberry => Drifter.gooseberry
    :lobed => if @condition.length >= 36 { Drifter.adult } else { Drifter.hatchling }
  }

  carried = drifter.velocity(current, @center, @radius(), seconds)
  swum = Vector.toward(@heading) * speed
  glass.confine(@center + (carried + swum + jostle(@body(), others)) * seconds, @radius())
}

spec fn Jelly.heading_after(self, current: Current, turn: F64, seconds: F64) -> F64 {
  (@heading + (tumble(@body(), current) + turn) * seconds).floor_mod(tau)
}

spec data Effort { speed: F64, turn: F64 }

spec fn effort_of(paddles: Paddles, stroke: Stroke) -> Effort {
  share = F64(paddles.at_work(stroke)) / 64.0
  full_turn = match stroke {
    :left => -turn_speed
    :right => turn_speed
    :ahead | :halted => 0.0
  }

  Effort { speed: swim_speed * share, turn: full_turn * (2.0 * share) }
}

// A jelly that's limp, or has no paddle left, only drifts.
pub proof fn nothing_swims_without_paddles(set: Paddles, stroke: Stroke) {
  require stroke == :halted or set.torn_count() == paddles.paddle_count
  claim effort_of(set, stroke).speed == 0.0 and effort_of(set, stroke).turn == 0.0

  prove effort_of(set, stroke).turn == 0.0 by { cases stroke }
}

pub spec fn Jelly.is_same_but_for_meals(self, other: Jelly) -> Bool {
  identical(self, Jelly {
    ..other,
    condition: Condition { ..other.condition, meals: @condition.meals },
  })
}

// The gap between the two is at most 0.004 of the tank's radius, which is 0.8 mm.
spec fn Jelly.is_against(self, thing: Thing) -> Bool {
  @center.distance_to(thing.center) <= @condition.radius() + thing.radius + 0.004
}

// A knock hits two paddles, or four on the drain, which may be torn already. It mends none.
spec fn Jelly.is_torn_from(self, earlier: Paddles) -> Bool {
  hit = if glass.is_on_drain(@center, @radius()) { 4 } else { 2 }
  newly_torn = @condition.paddles.torn_count() - earlier.torn_count()
  newly_torn <= hit
    and (earlier.torn_count() > 0 or newly_torn == hit)
    and @condition.paddles.is_no_better_than(earlier)
}
