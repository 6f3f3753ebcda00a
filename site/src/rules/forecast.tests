import ./aquarium { Aquarium, first_inlets }
import ./condition { Condition }
import ./inlet { Flow, Inlet, Inlets }
import ./samples { Degrees, gooseberry, serve, wheel }

fn new_tank(inlets: Inlets) -> Tank {
  var kept = Aquarium().tank
  kept.inlets = inlets
  kept
}

// The aim and flow of A, B and C, at their first places.
fn aimed(settings: [(inlet.Aim, Flow)]) -> Inlets {
  var inlets = first_inlets
  for i, (aim, flow) in settings { inlets[i] = Inlet { ..inlets[i], aim, flow } }
  inlets
}

fn forecast_of(kept: Tank, feeding_inlet: InletIndex) -> Forecast {
  var trial = Trial(kept, feeding_inlet)
  trial.run(last_step) else panic("the trial didn't end")
}

fn verdicts(inlets: Inlets, feeding_inlet: InletIndex) -> (Verdict, Verdict) {
  forecast = forecast_of(new_tank(inlets), feeding_inlet)
  (forecast.adults, forecast.hatchlings)
}

test "each kind of flow gets its own verdict" {
  expect verdicts(first_inlets, 0) == (:thriving, :stranded)
  expect verdicts(wheel(5, last_aim: -20), 2) == (:thriving, :thriving)
  expect verdicts(wheel(9), 0) == (:scraping, :stranded)
  expect verdicts(wheel(0), 0) == (:scraping, :scraping)
}

test "a feeding by hand makes no difference to the forecast" {
  var fed = new_tank(first_inlets), rng = random.new(1)
  expect fed.feed_by_hand(4, edit rng)
  expect forecast_of(fed, 0) == forecast_of(new_tank(first_inlets), 0)
}

test "a trial gives the same forecast however it's cut up" {
  var trial = Trial(new_tank(wheel(4)), 1)
  for _ in 0..8 { expect trial.run(140) is none }
  expect trial.run(140) == forecast_of(new_tank(wheel(4)), 1)
}

test "in still water, some jellies sink to the glass and others rise to it" {
  forecast = forecast_of(new_tank(wheel(0)), 1)
  expect forecast.knock_spots.any(spot => spot.y > 0.75)
  expect forecast.knock_spots.any(spot => spot.y < -0.75)
  expect forecast.percent_filtered == 0
}

test "following the first advice, with any inlet, feeds the hatchlings and tears nobody" {
  for index in inlet.indexes {
    var inlets = first_inlets
    inlets[index].aim = -15
    (adults, hatchlings) = verdicts(inlets, index)
    expect hatchlings == :thriving and adults != :scraping
  }
}

test "a setting that suits the first five can tear twelve full-grown adults" {
  inlets = aimed([(30, 6), (55, 7), (-15, 6)])
  var grown = Tank(inlets)
  for i in 0..12 {
    reach = if i % 2 == 0 { 0.65 } else { 0.35 }
    grown.add(Condition { length: 72 }, Vector.toward(F64(30 * i).to_radians()) * reach, 0.0)
  }

  forecast = forecast_of(grown, 2)
  expect (forecast.adults, forecast.hatchlings) == (:scraping, :absent)
  young = forecast_of(new_tank(inlets), 2)
  expect young.adults == :thriving and young.knocked.is_empty()
}

test "a kind that's absent has no bearing on the advice" {
  is_set = each(false, true)
  for verdict in Verdict.all {
    for other in Verdict.all {
      expect hint(verdict, :absent, other, is_set) == hint(verdict, :thriving, other, is_set)
      expect hint(:absent, verdict, other, is_set) == hint(:thriving, verdict, other, is_set)
      expect hint(verdict, other, :absent, is_set) == hint(verdict, other, :thriving, is_set)
    }
  }
}

test "a kind doesn't drift through the food if one of them gets none, however well the rest eat" {
  kept = new_tank(wheel(4))
  meals = two_minutes_on(kept, 0).jellies.map(jelly => Int(jelly.condition.meals))
  expect meals[..3] == [10, 10, 0] and forecast_of(kept, 0).adults == :hungry
}

test "whether a kind is stranded goes by where it ends up, and not where it starts" {
  var kept = Tank(wheel(3))
  kept.add(Condition { length: 12 }, Vector { y: -0.8 }, 1.5)
  forecast = forecast_of(kept, 0)
  points = forecast.tracks[0].points
  expect points.sum(point => point.length()) > middle_radius * F64(points.size)
  expect forecast.hatchlings == :stranded
}

test "a knock from before the trial doesn't count, even one that has only just come" {
  var kept = Tank(first_inlets), rng = random.new(1)
  kept.add(Condition { length: 50 }, Vector { y: 1.0 }, 3.1)
  expect forecast_of(kept, 0).adults == :scraping
  kept.advance(edit rng)
  expect kept.jellies[0].knocks == 1 and kept.jellies[0].since_knock == 0.0
  forecast = forecast_of(kept, 0)
  expect forecast.adults == :thriving and forecast.knock_spots.is_empty()
}

test "the trial's jellies start hungry and get its own food, whatever has been fed today" {
  var kept = new_tank(wheel(5, last_aim: -20)), rng = random.new(1)
  for step in 0..1800 {
    if step % 200 == 0 { kept.feed(2, edit rng) }
    kept.advance(edit rng)
  }

  expect kept.food.pinches_left() == 0 and not kept.food.floating.is_empty()
  expect kept.jellies.all(jelly => jelly.condition.is_full())
  var trial = Trial(kept, 2)
  expect trial.run(last_step)?.adults == :thriving and trial.tank.food.released == 120

  // With nothing turning the food toward them, this morning's meals don't help the hatchlings.
  kept.inlets = first_inlets
  expect forecast_of(kept, 0).hatchlings == :stranded
}

// The first five, and gooseberries of these lengths around the middle.
fn with_gooseberries(inlets: Inlets, lengths: [condition.Length]) -> Tank {
  var kept = new_tank(inlets)
  for i, length in lengths {
    kept.add(gooseberry(length), Vector { x: 0.3 * F64(i) }, F64(i))
  }

  kept
}

fn advice_for(kept: Tank, feeding_inlet: InletIndex) -> Text {
  forecast_of(kept, feeding_inlet).advice()
}

const usual_setting = aimed([(70, 5), (70, 5), (-20, 5)])

// This is the one that the advice and README.md give.
const gooseberry_setting = aimed([(80, 5), (-25, 5), (80, 5)])

test "the usual good setting tears a gooseberry of any size on the drain, and no lobed jelly" {
  forecast = forecast_of(with_gooseberries(usual_setting, [each(12..=30)]), 2)
  expect forecast.gooseberries == :scraping and forecast.knocked == [5]
  expect forecast.knock_spots.all(spot => spot.bearing().abs() < 0.24)
}

test "following the advice on gooseberries suits everyone, whatever their size" {
  length = each(12, 18, 24, 30)
  expect advice_for(with_gooseberries(usual_setting, [length, length]), 2)
    .starts_with("Gooseberries float")
  expect advice_for(with_gooseberries(gooseberry_setting, [length, length]), 1)
    .starts_with("This suits everyone")
}

test "gooseberries that are safe but go hungry get advice of their own" {
  for verdict in [Verdict.stranded, Verdict.hungry] {
    expect hint(:thriving, :thriving, verdict, false)
      .starts_with("Gooseberries miss the food. At flow 5")
    expect hint(:thriving, :thriving, verdict, true)
      .starts_with("Gooseberries miss the food, even in this sweep. Try feeding")
  }
}

test "the same aims on other inlets aren't the advised setting" {
  expect is_sweep(gooseberry_setting)
  expect not is_sweep(aimed([(-25, 5), (80, 5), (80, 5)]))
}

test "with README.md's setting, nobody is knocked in at least eight of ten real feedings" {
  set_time_limit(120s)
  var unharmed = 0
  for seed in 0..10 {
    var kept = with_gooseberries(gooseberry_setting, [24, 24]), rng = random.new(seed)
    for step in 0..1800 {
      if step % 200 == 50 and step < 1600 { kept.feed(1, edit rng) }
      kept.advance(edit rng)
    }

    expect kept.food.released == 240
    if kept.jellies.all(jelly => jelly.knocks == 0) { unharmed += 1 }
  }

  expect unharmed >= 8
}

test "most settings near README.md's suit all three kinds too, and so do others that are far from it" {
  set_time_limit(120s)
  var suited = 0
  for (aim, flow) in [(70, 5), (70, 6), (80, 5), (80, 6)] {
    for across in [(-30, 5), (-20, 5), (-30, 6), (-20, 6)] {
      kept = with_gooseberries(aimed([(aim, flow), across, (aim, flow)]), [24, 24])
      if advice_for(kept, 1).starts_with("This suits everyone") { suited += 1 }
    }
  }

  expect suited >= 12
  from_a = with_gooseberries(aimed([(-20, 5), (70, 5), (70, 5)]), [24, 24])
  from_c = with_gooseberries(aimed([(70, 7), (70, 7), (-30, 5)]), [24, 24])
  expect [advice_for(from_a, 0), advice_for(from_c, 2)].all(
    it => it.starts_with("This suits everyone")
  )
}

// A jelly that's anywhere in the tank, in any state of repair. Its place is in millimeters.
data Placement {
  condition: Condition,
  x: Int where -150 <= it <= 150,
  y: Int where -150 <= it <= 150,
  heading: Degrees,
}

type Placements = List<Placement> where it.size <= tank.capacity

fn stocked(inlets: Inlets, placements: [Placement]) -> Tank {
  var kept = Tank(inlets)
  for placement in placements {
    place = Vector { x: F64(placement.x), y: F64(placement.y) } / 200.0
    kept.add(placement.condition, place, F64(placement.heading).to_radians())
  }

  kept
}

// The real tank after two minutes, with a pinch at 30, 45, 60 and 75 seconds.
fn two_minutes_on(take kept: Tank, feeding_inlet: InletIndex) -> Tank {
  var rng = random.new(food_seed)
  for step in 0..1200 {
    if step is 300 | 450 | 600 | 750 { kept.feed(feeding_inlet, edit rng) }
    kept.advance(edit rng)
  }

  kept
}

test "whatever is in the tank, the forecast tells what becomes of it" (
  inlets: Inlets,
  feeding_inlet: InletIndex,
  placements: Placements,
) {
  set_time_limit(120s)
  kept = stocked(inlets, placements)
  forecast = forecast_of(kept, feeding_inlet)
  later = two_minutes_on(kept, feeding_inlet)
  torn = later.jellies.filter(jelly => jelly.knocks > 0)
  expect forecast.knocked == torn.map(jelly => jelly.id)
  ends = forecast.tracks.map(track => (track.points.first(), track.points.last()))
  expect ends == List.filled_by(
    placements.size,
    i => (some(kept.jellies[i].center), some(later.jellies[i].center)),
  )
  for (kind, verdict) in [
    (Kind.adult, forecast.adults),
    (Kind.hatchling, forecast.hatchlings),
    (Kind.gooseberry, forecast.gooseberries),
  ] {
    group = later.jellies.filter(jelly => jelly.condition.kind() == kind)
    expect (verdict == :absent) == group.is_empty()
    if group.is_empty() { continue }
    expect (verdict == :scraping) == group.any(jelly => jelly.knocks > 0)
    is_fed = group.all(jelly => jelly.condition.meals > 0)
      and 2 * group.sum(jelly => jelly.condition.meals) >= group.size * kind.appetite
    expect (verdict == :thriving) == (is_fed and verdict != :scraping)
  }
}

test "with no food, a trial's first 30 seconds are the tank's own, whatever it has been through" (
  earlier_inlets: Inlets,
  inlets: Inlets,
  placements: Placements,
) {
  set_time_limit(120s)
  var kept = Aquarium { tank: stocked(earlier_inlets, placements) }, rng = random.new(2)
  serve(edit kept, placements.map(placement => Int(placement.condition.meals)))
  for _ in 0..200 { kept.advance(edit rng) }
  kept.tank.inlets = inlets
  var trial = Trial(kept.tank, 0)
  expect trial.run(300) is none
  before = copy kept.tank.jellies
  for _ in 0..300 { kept.advance(edit rng) }
  for i, jelly in kept.tank.jellies {
    tried = trial.tank.jellies[i]
    expect tried.center == jelly.center and tried.condition.paddles == jelly.condition.paddles
    expect trial.has_knocked(tried) == (jelly.knocks > before[i].knocks)
  }
}

test "wherever the inlets are, the gooseberries' setting is advised exactly when it isn't made" (
  placed: Inlets,
  feeding_inlet: InletIndex,
  placements: Placements,
  slip: (InletIndex, Bool)?,
) {
  set_time_limit(120s)

  // The keeper follows the advice, though perhaps with one slip.
  var inlets = placed.map(inlet => Inlet { ..inlet, aim: 80, flow: 5 })
  lowest = inlet.indexes.min_by(i => (inlets[i].place - 180).abs()) else panic("there's no inlet")
  inlets[lowest].aim = -25
  if slip is some((i, is_aim)) {
    if is_aim { inlets[i].aim -= 1 } else { inlets[i].flow = 3 }
  }

  kept = stocked([inlets[0], inlets[1], inlets[2]], placements)
  given = advice_for(kept, feeding_inlet)
  if given.starts_with("Gooseberries") {
    expect given.contains("aim the upper inlets 80°") == (slip is not none)
    expect given.contains("Try ") == (slip is none)
  }
}
