// One day's food, and the count of what became of it.
import json { Json }
import math { tau }
import random { Rng }
import ./current { Current }
import ./drift { Drifter }
import ./glass
import ./inlet { Inlet }
import ./vector { Vector }

pub const pinch_size = 30
pub const pinches_a_day = 8
const ration = pinch_size * pinches_a_day

pub const speck_radius = 0.007

// A pinch that's given by hand makes a cloud 40 mm across.
const cloud_radius = 20.0 / glass.radius_mm

// A speck forgets its own velocity over this many seconds, and wriggles at about this speed.
const coasting_seconds = 1.6
const wriggle_speed = 0.013

// A speck is one brine shrimp. Its `velocity` is its own, on top of the water's.
pub type Speck { pub readonly position: Vector, pub readonly velocity: Vector = Vector {} }
  claim glass.holds(@position, speck_radius)

pub Speck is Json

pub type Food {
  pub readonly floating: List<Speck> = [],
  pub readonly released: Int = 0,
  pub readonly eaten: Int = 0,
  pub readonly filtered: Int = 0,
  pub readonly is_hand_feeding_used: Bool = false,
}
  // Every speck is floating, eaten or filtered out.
  claim @released == @floating.size + @eaten + @filtered
  claim @eaten >= 0 and @filtered >= 0 and @released <= ration

pub Food is Json

pub fn Food.new() -> Food { Food {} }

pub fn Food.pinches_left(self) -> Int { (ration - @released) / pinch_size }

// Puffs a pinch out of an inlet, unless the day's ration is used up.
pub fn Food.release(edit self, inlet: Inlet, edit rng: Rng) {
  claim @released == old @released + (if old @pinches_left() > 0 { pinch_size } else { 0 })
  claim @eaten == old @eaten and @filtered == old @filtered

  if @pinches_left() == 0 { return }
  @floating.append(List.filled_by(pinch_size, _ => puffed_from(inlet, edit rng)))
  @released += pinch_size
}

// A stronger flow throws the speck further.
fn puffed_from(inlet: Inlet, edit rng: Rng) -> Speck {
  speed = (0.1 + 0.9 * inlet.strength()) * (0.3 + 0.7 * rng.float())
  Speck {
    position: glass.confine(inlet.mouth() * 0.95, speck_radius),
    velocity: inlet.direction() * speed + jitter(edit rng) * (0.02 + 0.13 * speed),
  }
}

// Leaves a pinch in a still cloud, as the day's one feeding by hand.
pub fn Food.release_by_hand(edit self, center: Vector, edit rng: Rng) {
  proved require not @is_hand_feeding_used and @pinches_left() > 0

  @floating.append(List.filled_by(pinch_size, _ => left_near(center, edit rng)))
  @released += pinch_size
  @is_hand_feeding_used = true
}

fn left_near(center: Vector, edit rng: Rng) -> Speck {
  // The square root spreads the specks evenly, where they would otherwise crowd the middle.
  offset = Vector.toward(tau * rng.float()) * (cloud_radius * rng.float().sqrt())
  Speck { position: glass.confine(center + offset, speck_radius) }
}

fn jitter(edit rng: Rng) -> Vector { Vector { x: rng.normal(), y: rng.normal() } }

// Moves every speck on, and filters out those that reach the drain.
pub fn Food.drift(edit self, current: Current, seconds: F64, edit rng: Rng) {
  claim @released == old @released and @eaten == old @eaten
  claim every speck in @floating { not speck.is_on_drain() }

  @floating = @floating.map(speck => speck.drifted(current, seconds, edit rng))
  @clear_drain()
}

// The food as it is, but a share of the way to where a drift of `seconds` would take it.
pub fn Food.partway(self, current: Current, seconds: F64, share: F64) -> Food {
  floating = @floating.map(speck => {
    wanted = speck.position + speck.travel(current, seconds) * share
    Speck { ..speck, position: glass.confine(wanted, speck_radius) }
  })

  Food { ..self, floating }
}

fn Food.clear_drain(edit self) {
  // The filter takes the specks that are at the drain, and leaves every other as it was.
  claim identical(
    @floating,
    (old @floating).filter(speck => not glass.is_on_drain(speck.position, speck_radius)),
  )
  claim @released == old @released and @eaten == old @eaten

  @filtered += @floating.count(speck => speck.is_on_drain())
  @floating.retain(speck => not speck.is_on_drain())
}

fn Speck.is_on_drain(self) -> Bool { glass.is_on_drain(@position, speck_radius) }

fn Speck.travel(self, current: Current, seconds: F64) -> Vector {
  (Drifter.prey.velocity(current, @position, speck_radius, seconds) + @velocity) * seconds
}

fn Speck.drifted(self, current: Current, seconds: F64, edit rng: Rng) -> Speck {
  forgotten = seconds / coasting_seconds
  wriggle = jitter(edit rng) * (wriggle_speed * (2.0 * forgotten).sqrt())
  Speck {
    position: glass.confine(@position + @travel(current, seconds), speck_radius),
    velocity: @velocity * (1.0 - forgotten) + wriggle,
  }
}

// Gives one speck to a mouth, and returns false if there's none within its reach.
pub fn Food.give_to(edit self, mouth: Vector, reach: F64) -> Bool {
  claim result == (old @floating).any(speck => speck.position.distance_to(mouth) <= reach)
  claim @eaten == old @eaten + (if result { 1 } else { 0 })
  claim @released == old @released and @filtered == old @filtered

  // The speck that goes is one that the mouth could reach.
  claim @floating.count(speck => speck.position.distance_to(mouth) <= reach)
    == (old @floating).count(speck => speck.position.distance_to(mouth) <= reach)
      - (if result { 1 } else { 0 })

  at = @floating.find_where(speck => speck.position.distance_to(mouth) <= reach) else return false
  _ = @floating.swap_remove(at)
  @eaten += 1
  true
}
