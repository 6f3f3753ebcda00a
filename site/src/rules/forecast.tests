import ./aquarium { Aquarium, first_inlets }
import ./condition { Length }
import ./inlet { Flow, Inlet }
import ./paddles

fn wheel(flow: Flow, last_aim: inlet.Aim = 70) -> Inlets {
  [
    Inlet { place: 60, aim: 70, flow },
    Inlet { place: 180, aim: 70, flow },
    Inlet { place: 300, aim: last_aim, flow },
  ]
}

fn forecast_of(inlets: Inlets, feeding_inlet: InletIndex) -> Forecast {
  var trial = Trial(inlets, feeding_inlet)
  trial.run(last_step) else panic("the trial didn't end")
}

fn verdicts(inlets: Inlets, feeding_inlet: InletIndex) -> (Verdict, Verdict) {
  forecast = forecast_of(inlets, feeding_inlet)
  (forecast.adults, forecast.hatchlings)
}

test "each kind of flow gets its own verdict" {
  expect verdicts(first_inlets, 0) == (:thriving, :stranded)
  expect verdicts(wheel(5, last_aim: -20), 2) == (:thriving, :thriving)
  expect verdicts(wheel(9), 0) == (:scraping, :stranded)
  expect verdicts(wheel(0), 0) == (:scraping, :scraping)
}

test "a trial gives the same forecast however it's cut up" {
  var trial = Trial(wheel(4), 1)
  for _ in 0..8 { expect trial.run(70) is none }
  expect trial.run(70) == forecast_of(wheel(4), 1)
}

test "in still water, some jellies sink to the glass and others rise to it" {
  forecast = forecast_of(wheel(0), 1)
  expect forecast.knock_spots.any(spot => spot.y > 0.75)
  expect forecast.knock_spots.any(spot => spot.y < -0.75)
  expect forecast.percent_filtered == 0
}

test "following the first advice, with any inlet, feeds the hatchlings and tears nobody" {
  for index in inlet.indexes {
    var inlets = first_inlets
    inlets[index].aim = -15
    (adults, hatchlings) = verdicts(inlets, index)
    expect hatchlings == :thriving and adults != :scraping
  }
}

// A jelly that's anywhere in the tank, in any state of repair. Its place is in millimeters.
data Resident {
  length: Length,
  paddles: paddles.Paddles,
  x: Int where -150 <= it <= 150,
  y: Int where -150 <= it <= 150,
  heading: Int where 0 <= it < 360,
}

type Residents = List<Resident> where it.size <= tank.capacity

fn stocked(inlets: Inlets, residents: [Resident]) -> Tank {
  var kept = Tank(inlets)
  for resident in residents {
    place = Vector { x: F64(resident.x), y: F64(resident.y) } / 200.0
    condition = Condition { length: resident.length, paddles: resident.paddles }
    kept.add(condition, place, F64(resident.heading).to_radians())
  }

  kept
}

// The real tank after two minutes, with a pinch at 30, 45, 60 and 75 seconds.
fn two_minutes_on(take kept: Tank, feeding_inlet: InletIndex) -> Tank {
  var rng = random.new(1)
  for step in 0..600 {
    if step is 150 | 225 | 300 | 375 { kept.feed(feeding_inlet, edit rng) }
    kept.advance(0.2, edit rng)
  }

  kept
}

test "whatever is in the tank, the forecast tells what becomes of it" (
  inlets: Inlets,
  feeding_inlet: InletIndex,
  residents: Residents,
) {
  set_time_limit(120s)
  kept = stocked(inlets, residents)
  forecast = forecast_of(kept.inlets, feeding_inlet)
  later = two_minutes_on(kept, feeding_inlet)
  for (stage, verdict) in [(Stage.adult, forecast.adults), (Stage.hatchling, forecast.hatchlings)] {
    group = later.jellies.filter(jelly => jelly.condition.stage() == stage)
    if group.is_empty() { continue }
    expect (verdict == :scraping) == group.any(jelly => jelly.knocks > 0)
    is_fed = group.all(jelly => jelly.condition.meals > 0)
      and 2 * group.sum(jelly => jelly.condition.meals) >= group.size * stage.appetite
    expect (verdict == :thriving) == (is_fed and verdict != :scraping)
  }
}
