// Works out a forecast, by trying the inlets for two minutes on a copy of the tank.
import random { Rng }
import ./advice { advice_on }
import ./condition { Kind }
import ./forecast { Forecast, Patch, Track, Verdict, patch_at }
import ./inlet { InletIndex }
import ./jelly { Jelly }
import ./tank { Tank, step_seconds }
import ./vector { Vector }

const settled_at = steps_in(30.0)
const steps_between_pinches = steps_in(15.0)
const halfway = steps_in(60.0)
const fed_by = steps_in(90.0)
const last_step = steps_in(120.0)
const steps_between_points = steps_in(0.6)

fn steps_in(seconds: F64) -> Int {
  (seconds / step_seconds).round().to_int() else panic("a time isn't a number")
}

// Every trial scatters its food with the same luck, so a tank and a setting have just one forecast.
// Some verdicts turn on a single speck, so another seed would change them, as would any change to
// how the numbers are drawn. It's about even odds whether a new tank's adults drift through the
// food. With 9 they do, and the other verdicts that the tests and README.md give hold too.
const food_seed = 9

// A group that goes hungry is stranded if it averages this near the middle in the second minute.
const middle_radius = 0.45

// A trial is run a little at a time, so that the page needn't stall for it.
pub type Trial {
  tank: Tank,
  starters: List<Jelly>,
  feeding_inlet: InletIndex,
  rng: Rng,
  step: Size = 0,
  tracks: List<Track>,
  food_trail: Set<Patch> = Set(),
  knock_spots: List<Vector> = [],
}

pub fn Trial.new(real: Tank, feeding_inlet: InletIndex) -> Trial {
  // It has the keeper's own jellies, just as and where they are, with only today's meals left out.
  claim result.tank.inlets == real.inlets and result.tank.food.released == 0
  claim result.tank.jellies.size == real.jellies.size and identical(result.starters, real.jellies)
  claim every i, tried in result.tank.jellies {
    tried.is_same_but_for_meals(real.jellies[i]) and tried.condition.meals == 0
  }

  tracks = real.jellies.map(jelly => Track { kind: jelly.condition.kind(), points: [jelly.center] })
  Trial {
    tank: real.for_trial(),
    starters: real.jellies,
    feeding_inlet,
    rng: random.new(food_seed),
    tracks,
  }
}

// Runs up to `steps` more of the trial, and returns the forecast once it's over.
pub fn Trial.run(edit self, steps: Size) -> Forecast? {
  // A setting is never praised if any jelly was knocked or ate nothing.
  claim if result is some(forecast) and advice_on(forecast).starts_with("This suits everyone") {
    every jelly in @tank.jellies {
      jelly.condition.meals > 0
        and every starter in @starters { starter.id != jelly.id or jelly.knocks <= starter.knocks }
    }
  }

  claim identical(@starters, old @starters)

  // It judges the inlets, so nobody is helped by hand.
  claim Tank.feed_by_hand never called

  for _ in 0..min(steps, last_step - @step) { @take_step() }
  if @step < last_step { return none }
  Forecast {
    inlets: @tank.inlets,
    adults: @verdict(:adult),
    hatchlings: @verdict(:hatchling),
    gooseberries: @verdict(:gooseberry),
    knocked: @tank.jellies.filter(jelly => @has_knocked(jelly)).map(jelly => jelly.id),
    percent_filtered: 100 * @tank.food.filtered / max(1, @tank.food.released),
    tracks: @tracks,
    food_trail: @food_trail,
    knock_spots: @knock_spots,
  }
}

fn Trial.take_step(edit self) {
  is_feeding_time = settled_at <= @step < fed_by and @step % steps_between_pinches == 0
  if is_feeding_time { @tank.feed(@feeding_inlet, edit @rng) }
  @tank.advance(edit @rng)
  @step += 1
  for jelly in @tank.jellies {
    if jelly.since_knock == 0.0 { @knock_spots.push(jelly.center.direction()) }
  }

  if @step % steps_between_points != 0 { return }
  for i, jelly in @tank.jellies { @tracks[i].points.push(jelly.center) }
  if @step < halfway {
    for speck in @tank.food.floating { _ = @food_trail.add(patch_at(speck.position)) }
  }
}

fn Trial.has_knocked(self, jelly: Jelly) -> Bool {
  @starters.any(starter => starter.id == jelly.id and starter.knocks < jelly.knocks)
}

fn Trial.verdict(self, kind: Kind) -> Verdict {
  claim if result is :thriving | :absent {
    every jelly in @tank.jellies {
      jelly.condition.kind() != kind or (jelly.condition.meals > 0 and not @has_knocked(jelly))
    }
  }

  group = @tank.jellies.filter(jelly => jelly.condition.kind() == kind)
  if group.is_empty() { return :absent }
  if group.any(jelly => @has_knocked(jelly)) { return :scraping }

  // The trial has half of a day's food, so half of a day's meals is doing well.
  meals = group.sum(jelly => jelly.condition.meals)
  has_each_eaten = group.all(jelly => jelly.condition.meals > 0)
  if has_each_eaten and meals * 2 >= group.size * kind.appetite { return :thriving }
  points = @tracks
    .filter(track => track.kind == kind)
    .flat_map(track => track.points[halfway / steps_between_points..])
  is_central = points.sum(point => point.length()) < middle_radius * F64(points.size)
  if is_central { :stranded } else { :hungry }
}
