// What a setting of the inlets will do, found by trying it for two minutes on a copy of the tank.
// It's a guide and not a promise, since a knock can come later, or with other feeding.
import random { Rng }
import ./condition { Kind }
import ./inlet { Inlet, InletIndex }
import ./jelly { Jelly }
import ./tank { Tank }
import ./vector { Vector }

// These are counted in steps, of which there are ten a second.
const settled_at = 300
const steps_between_pinches = 150
const halfway = 600
const fed_by = 900
const last_step = 1200
const steps_between_points = 6

// Every trial scatters its food with the same luck, so a tank and a setting have just one forecast.
const food_seed = 9

// A group that goes hungry is stranded if it averages this near the middle in the second minute.
const middle_radius = 0.45

// The food's trail is the squares of this width that it passes through.
pub const patch_width = 0.04

pub data Patch { column: Int, row: Int }

fn patch_at(point: Vector) -> Patch {
  column = (point.x / patch_width).round().to_int() else panic("a speck has no place")
  row = (point.y / patch_width).round().to_int() else panic("a speck has no place")
  Patch { column, row }
}

pub fn Patch.center(self) -> Vector { Vector { x: F64(@column), y: F64(@row) } * patch_width }

pub table Verdict | words: Str {
  scraping        | "scrape the glass"
  stranded        | "stranded in the middle"
  hungry          | "miss most of the food"
  thriving        | "drift through the food"
  absent          | "none in the tank"
}

// One jelly's path, from where it is to where the trial leaves it.
pub data Track { kind: Kind, points: List<Vector> }

// `knocked` has the ids of the jellies that met the glass.
pub data Forecast {
  adults: Verdict,
  hatchlings: Verdict,
  gooseberries: Verdict,
  is_sweep_set: Bool,
  knocked: List<Size>,
  percent_filtered: Int,
  tracks: List<Track>,
  food_trail: Set<Patch>,
  knock_spots: List<Vector>,
}

pub fn Forecast.advice(self) -> Str { hint(@adults, @hatchlings, @gooseberries, @is_sweep_set) }

// A hint about the worst problem. The gooseberries' first hints give a sweep that usually suits
// every kind. Once that's set, there's only a guess left to offer.
table hint(adults: Verdict, hatchlings: Verdict, gooseberries: Verdict, is_sweep_set: Bool) -> Str {
  _                    | _                    | :scraping            | true  => "Gooseberries float up to the drain, even in this sweep. Try easing the lowest inlet to flow 3."
  _                    | _                    | :scraping            | false => "Gooseberries float up to the drain. At flow 5, aim the upper inlets 80° clockwise and the lowest 25° against, and feed from it."
  :scraping            | _                    | _                    | _     => "Only a steady sweep along the glass holds adults off it. Too slow and they sink, too fast and they're flung."
  _                    | :scraping            | _                    | _     => "Hatchlings fetch up where the water is slack. Keep it moving all the way round."
  _                    | _                    | :stranded or :hungry | true  => "Gooseberries miss the food, even in this sweep. Try feeding from another inlet, or easing the lowest to flow 3."
  _                    | _                    | :stranded or :hungry | false => "Gooseberries miss the food. At flow 5, aim the upper inlets 80° clockwise and the lowest 25° against, and feed from it."
  _                    | :stranded            | _                    | _     => "Hatchlings gather in the eddy's eye. Aim one inlet across it, a little against the turn, and feed from there."
  :thriving or :absent | :thriving or :absent | _                    | _     => "This suits everyone. Feed a pinch at a time, as the hungry ones come by."
  _                    | _                    | _                    | _     => "Everyone is safe, but the food passes some by. Try another aim, or feed from another inlet."
}

// Whether the aims and flows are those that the gooseberries' first hints ask for.
fn is_sweep(inlets: [Inlet]) -> Bool {
  inlets.all(inlet => inlet.flow == 5)
    and inlets.count(inlet => inlet.aim == 80) == 2
    and inlets.any(inlet => inlet.aim == -25 and inlets.all(other => not other.is_below(inlet)))
}

// A trial is run a little at a time, so that the page needn't stall for it.
pub type Trial {
  tank: Tank,
  starters: List<Jelly>,
  feeding_inlet: InletIndex,
  rng: Rng,
  step: Size = 0,
  tracks: List<Track>,
  food_trail: Set<Patch> = Set(),
  knock_spots: List<Vector> = [],
}

pub fn Trial.new(real: Tank, feeding_inlet: InletIndex) -> Trial {
  // It has the keeper's own jellies, just as and where they are, with only today's meals left out.
  claim result.tank.inlets == real.inlets and result.tank.food.released == 0
  claim result.tank.jellies.size == real.jellies.size and identical(result.starters, real.jellies)
  claim every i, tried in result.tank.jellies {
    tried.is_same_but_for_meals(real.jellies[i]) and tried.condition.meals == 0
  }

  tracks = real.jellies.map(jelly => Track { kind: jelly.condition.kind(), points: [jelly.center] })
  Trial {
    tank: real.for_trial(),
    starters: real.jellies,
    feeding_inlet,
    rng: random.new(food_seed),
    tracks,
  }
}

// Runs up to `steps` more of the trial, and returns the forecast once it's over.
pub fn Trial.run(edit self, steps: Size) -> Forecast? {
  // A setting is never praised if any jelly was knocked or ate nothing.
  claim if result is some(forecast) and forecast.advice().starts_with("This suits everyone") {
    every jelly in @tank.jellies {
      jelly.condition.meals > 0
        and every starter in @starters { starter.id != jelly.id or jelly.knocks <= starter.knocks }
    }
  }

  claim identical(@starters, old @starters)

  // It judges the inlets, so nobody is helped by hand.
  claim Tank.feed_by_hand never called

  for _ in 0..min(steps, last_step - @step) { @take_step() }
  if @step < last_step { return none }
  Forecast {
    adults: @verdict(:adult),
    hatchlings: @verdict(:hatchling),
    gooseberries: @verdict(:gooseberry),
    is_sweep_set: is_sweep(@tank.inlets),
    knocked: @tank.jellies.filter(jelly => @has_knocked(jelly)).map(jelly => jelly.id),
    percent_filtered: 100 * @tank.food.filtered / max(1, @tank.food.released),
    tracks: @tracks,
    food_trail: @food_trail,
    knock_spots: @knock_spots,
  }
}

fn Trial.take_step(edit self) {
  is_feeding_time = settled_at <= @step < fed_by and @step % steps_between_pinches == 0
  if is_feeding_time { @tank.feed(@feeding_inlet, edit @rng) }
  @tank.advance(edit @rng)
  @step += 1
  for jelly in @tank.jellies {
    if jelly.since_knock == 0.0 { @knock_spots.push(jelly.center.direction()) }
  }

  if @step % steps_between_points != 0 { return }
  for i, jelly in @tank.jellies { @tracks[i].points.push(jelly.center) }
  if @step < halfway {
    for speck in @tank.food.floating { _ = @food_trail.add(patch_at(speck.position)) }
  }
}

fn Trial.has_knocked(self, jelly: Jelly) -> Bool {
  @starters.any(starter => starter.id == jelly.id and starter.knocks < jelly.knocks)
}

fn Trial.verdict(self, kind: Kind) -> Verdict {
  claim if result is :thriving | :absent {
    every jelly in @tank.jellies {
      jelly.condition.kind() != kind or (jelly.condition.meals > 0 and not @has_knocked(jelly))
    }
  }

  group = @tank.jellies.filter(jelly => jelly.condition.kind() == kind)
  if group.is_empty() { return :absent }
  if group.any(jelly => @has_knocked(jelly)) { return :scraping }

  // The trial has half of a day's food, so half of a day's meals is doing well.
  meals = group.sum(jelly => jelly.condition.meals)
  has_each_eaten = group.all(jelly => jelly.condition.meals > 0)
  if has_each_eaten and meals * 2 >= group.size * kind.appetite { return :thriving }
  points = @tracks
    .filter(track => track.kind == kind)
    .flat_map(track => track.points[halfway / steps_between_points..])
  is_central = points.sum(point => point.length()) < middle_radius * F64(points.size)
  if is_central { :stranded } else { :hungry }
}
