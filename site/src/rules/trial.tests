import ./aquarium { Aquarium, first_inlets }
import ./condition { Condition }
import ./inlet { Flow, Inlet, Inlets }
import ./samples { Degrees, gooseberry, serve, wheel }

pub fn new_tank(inlets: Inlets) -> Tank {
  var kept = Aquarium().tank
  kept.inlets = inlets
  kept
}

// The aim and flow of A, B and C, at their first places.
pub fn aimed(settings: [(inlet.Aim, Flow)]) -> Inlets {
  var inlets = first_inlets
  for i, (aim, flow) in settings { inlets[i] = Inlet { ..inlets[i], aim, flow } }
  inlets
}

pub fn forecast_of(kept: Tank, feeding_inlet: InletIndex) -> Forecast {
  var trial = Trial(kept, feeding_inlet)
  trial.run(last_step) else panic("the trial didn't end")
}

pub fn verdicts(inlets: Inlets, feeding_inlet: InletIndex) -> (Verdict, Verdict) {
  forecast = forecast_of(new_tank(inlets), feeding_inlet)
  (forecast.adults, forecast.hatchlings)
}

test "each kind of flow gets its own verdict" {
  expect verdicts(first_inlets, 0) == (:thriving, :stranded)
  expect verdicts(wheel(5, last_aim: -20), 2) == (:thriving, :thriving)
  expect verdicts(wheel(9), 0) == (:scraping, :stranded)
  expect verdicts(wheel(0), 0) == (:scraping, :scraping)
}

test "a feeding by hand makes no difference to the forecast" {
  var fed = new_tank(first_inlets), rng = random.new(1)
  expect fed.feed_by_hand(4, edit rng)
  expect forecast_of(fed, 0) == forecast_of(new_tank(first_inlets), 0)
}

test "a trial gives the same forecast however it's cut up" {
  var trial = Trial(new_tank(wheel(4)), 1)
  for _ in 0..8 { expect trial.run(140) is none }
  expect trial.run(140) == forecast_of(new_tank(wheel(4)), 1)
}

test "in still water, some jellies sink to the glass and others rise to it" {
  forecast = forecast_of(new_tank(wheel(0)), 1)
  expect forecast.knock_spots.any(spot => spot.y > 0.75)
  expect forecast.knock_spots.any(spot => spot.y < -0.75)
  expect forecast.percent_filtered == 0
}

test "a setting that suits the first five can tear twelve full-grown adults" {
  inlets = aimed([(30, 6), (55, 7), (-15, 6)])
  var grown = Tank(inlets)
  for i in 0..12 {
    reach = if i % 2 == 0 { 0.65 } else { 0.35 }
    grown.add(Condition { length: 72 }, Vector.toward(F64(30 * i).to_radians()) * reach, 0.0)
  }

  forecast = forecast_of(grown, 2)
  expect (forecast.adults, forecast.hatchlings) == (:scraping, :absent)
  young = forecast_of(new_tank(inlets), 2)
  expect young.adults == :thriving and young.knocked.is_empty()
}

test "a kind doesn't drift through the food if one of them gets none, however well the rest eat" {
  kept = new_tank(wheel(4))
  meals = two_minutes_on(kept, 0).jellies.map(jelly => Int(jelly.condition.meals))
  expect meals[..3] == [10, 10, 0] and forecast_of(kept, 0).adults == :hungry
}

test "whether a kind is stranded goes by where it ends up, and not where it starts" {
  var kept = Tank(wheel(3))
  kept.add(Condition { length: 12 }, Vector { y: -0.8 }, 1.5)
  forecast = forecast_of(kept, 0)
  points = forecast.tracks[0].points
  expect points.sum(point => point.length()) > middle_radius * F64(points.size)
  expect forecast.hatchlings == :stranded
}

test "a knock from before the trial doesn't count, even one that has only just come" {
  var kept = Tank(first_inlets), rng = random.new(1)
  kept.add(Condition { length: 50 }, Vector { y: 1.0 }, 3.1)
  expect forecast_of(kept, 0).adults == :scraping
  kept.advance(edit rng)
  expect kept.jellies[0].knocks == 1 and kept.jellies[0].since_knock == 0.0
  forecast = forecast_of(kept, 0)
  expect forecast.adults == :thriving and forecast.knock_spots.is_empty()
}

test "the trial's jellies start hungry and get its own food, whatever has been fed today" {
  var kept = new_tank(wheel(5, last_aim: -20)), rng = random.new(1)
  for step in 0..1800 {
    if step % 200 == 0 { kept.feed(2, edit rng) }
    kept.advance(edit rng)
  }

  expect kept.food.pinches_left() == 0 and not kept.food.floating.is_empty()
  expect kept.jellies.all(jelly => jelly.condition.is_full())
  var trial = Trial(kept, 2)
  expect trial.run(last_step)?.adults == :thriving and trial.tank.food.released == 120

  // With nothing turning the food toward them, this morning's meals don't help the hatchlings.
  kept.inlets = first_inlets
  expect forecast_of(kept, 0).hatchlings == :stranded
}

// A jelly that's anywhere in the tank, in any state of repair. Its place is in millimeters.
pub data Placement {
  condition: Condition,
  x: Int where -150 <= it <= 150,
  y: Int where -150 <= it <= 150,
  heading: Degrees,
}

pub type Placements = List<Placement> where it.size <= tank.capacity

pub fn stocked(inlets: Inlets, placements: [Placement]) -> Tank {
  var kept = Tank(inlets)
  for placement in placements {
    place = Vector { x: F64(placement.x), y: F64(placement.y) } / 200.0
    kept.add(placement.condition, place, F64(placement.heading).to_radians())
  }

  kept
}

// The real tank after two minutes, with a pinch at 30, 45, 60 and 75 seconds.
fn two_minutes_on(take kept: Tank, feeding_inlet: InletIndex) -> Tank {
  var rng = random.new(food_seed)
  for step in 0..1200 {
    if step is 300 | 450 | 600 | 750 { kept.feed(feeding_inlet, edit rng) }
    kept.advance(edit rng)
  }

  kept
}

test "whatever is in the tank, the forecast tells what becomes of it" (
  inlets: Inlets,
  feeding_inlet: InletIndex,
  placements: Placements,
) {
  set_time_limit(120s)
  kept = stocked(inlets, placements)
  forecast = forecast_of(kept, feeding_inlet)
  later = two_minutes_on(kept, feeding_inlet)
  torn = later.jellies.filter(jelly => jelly.knocks > 0)
  expect forecast.knocked == torn.map(jelly => jelly.id)
  ends = forecast.tracks.map(track => (track.points.first(), track.points.last()))
  expect ends == List.filled_by(
    placements.size,
    i => (some(kept.jellies[i].center), some(later.jellies[i].center)),
  )
  for (kind, verdict) in [
    (Kind.adult, forecast.adults),
    (Kind.hatchling, forecast.hatchlings),
    (Kind.gooseberry, forecast.gooseberries),
  ] {
    group = later.jellies.filter(jelly => jelly.condition.kind() == kind)
    expect (verdict == :absent) == group.is_empty()
    if group.is_empty() { continue }
    expect (verdict == :scraping) == group.any(jelly => jelly.knocks > 0)
    is_fed = group.all(jelly => jelly.condition.meals > 0)
      and 2 * group.sum(jelly => jelly.condition.meals) >= group.size * kind.appetite
    expect (verdict == :thriving) == (is_fed and verdict != :scraping)
  }
}

test "with no food, a trial's first 30 seconds are the tank's own, whatever it has been through" (
  earlier_inlets: Inlets,
  inlets: Inlets,
  placements: Placements,
) {
  set_time_limit(120s)
  var kept = Aquarium { tank: stocked(earlier_inlets, placements) }, rng = random.new(2)
  serve(edit kept, placements.map(placement => Int(placement.condition.meals)))
  for _ in 0..200 { kept.advance(edit rng) }
  kept.tank.inlets = inlets
  var trial = Trial(kept.tank, 0)
  expect trial.run(300) is none
  before = copy kept.tank.jellies
  for _ in 0..300 { kept.advance(edit rng) }
  for i, jelly in kept.tank.jellies {
    tried = trial.tank.jellies[i]
    expect tried.center == jelly.center and tried.condition.paddles == jelly.condition.paddles
    expect trial.has_knocked(tried) == (jelly.knocks > before[i].knocks)
  }
}
