import ./aquarium { Aquarium, first_inlets }
import ./inlet { Flow, Inlet }

fn wheel(flow: Flow, last_aim: inlet.Aim = 70) -> Inlets {
  [
    Inlet { place: 60, aim: 70, flow },
    Inlet { place: 180, aim: 70, flow },
    Inlet { place: 300, aim: last_aim, flow },
  ]
}

fn forecast_of(inlets: Inlets, feeding_inlet: InletIndex) -> Forecast {
  var trial = Trial(inlets, feeding_inlet)
  trial.run(last_step) else panic("the trial didn't end")
}

fn verdicts(inlets: Inlets, feeding_inlet: InletIndex) -> (Verdict, Verdict) {
  forecast = forecast_of(inlets, feeding_inlet)
  (forecast.adults, forecast.hatchlings)
}

test "each kind of flow gets its own verdict" {
  expect verdicts(first_inlets, 0) == (:thriving, :stranded)
  expect verdicts(wheel(5, last_aim: -20), 2) == (:thriving, :thriving)
  expect verdicts(wheel(9), 0) == (:scraping, :stranded)
  expect verdicts(wheel(0), 0) == (:scraping, :scraping)
}

test "a trial gives the same forecast however it's cut up" {
  var trial = Trial(wheel(4), 1)
  for _ in 0..8 { expect trial.run(70) is none }
  expect trial.run(70) == forecast_of(wheel(4), 1)
}

test "in still water, some jellies sink to the glass and others rise to it" {
  forecast = forecast_of(wheel(0), 1)
  expect forecast.knock_spots.any(spot => spot.y > 0.75)
  expect forecast.knock_spots.any(spot => spot.y < -0.75)
  expect forecast.percent_filtered == 0
}

test "following the first advice, with any inlet, feeds the hatchlings and tears nobody" {
  for index in inlet.indexes {
    var inlets = first_inlets
    inlets[index].aim = -15
    (adults, hatchlings) = verdicts(inlets, index)
    expect hatchlings == :thriving and adults != :scraping
  }
}
