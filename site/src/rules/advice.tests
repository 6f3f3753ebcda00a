import random
import ./aquarium { first_inlets }
import ./condition { Length }
import ./inlet { InletIndex, Inlets }
import ./samples { gooseberry }
import ./tank { Tank }
import ./trial { Placements, aimed, forecast_of, new_tank, stocked, verdicts }
import ./vector { Vector }

test "a kind that's absent has no bearing on the advice" {
  for verdict in Verdict.all {
    for other in Verdict.all {
      expect worst_trouble(verdict, :absent, other) == worst_trouble(verdict, :thriving, other)
      expect worst_trouble(:absent, verdict, other) == worst_trouble(:thriving, verdict, other)
      expect worst_trouble(verdict, other, :absent) == worst_trouble(verdict, other, :thriving)
    }
  }
}

test "following the first advice, with any inlet, feeds the hatchlings and tears nobody" {
  for index in inlet.indexes {
    var inlets = first_inlets
    inlets[index].aim = -15
    (adults, hatchlings) = verdicts(inlets, index)
    expect hatchlings == :thriving and adults != :scraping
  }
}

// The first five, and gooseberries of these lengths around the middle.
fn with_gooseberries(inlets: Inlets, lengths: [Length]) -> Tank {
  var kept = new_tank(inlets)
  for i, length in lengths {
    kept.add(gooseberry(length), Vector { x: 0.3 * F64(i) }, F64(i))
  }

  kept
}

fn advice_for(kept: Tank, feeding_inlet: InletIndex) -> Text {
  advice_on(forecast_of(kept, feeding_inlet))
}

const usual_setting = aimed([(70, 5), (70, 5), (-20, 5)])

// This is the one that the advice and README.md give.
const gooseberry_setting = aimed([(80, 5), (-25, 5), (80, 5)])

test "the usual good setting tears a gooseberry of any size on the drain, and no lobed jelly" {
  forecast = forecast_of(with_gooseberries(usual_setting, [each(12..=30)]), 2)
  expect forecast.gooseberries == :scraping and forecast.knocked == [5]
  expect forecast.knock_spots.all(spot => spot.bearing().abs() < 0.24)
}

test "following the advice on gooseberries suits everyone, whatever their size" {
  length = each(12, 18, 24, 30)
  expect advice_for(with_gooseberries(usual_setting, [length, length]), 2)
    .starts_with("Gooseberries float")
  expect advice_for(with_gooseberries(gooseberry_setting, [length, length]), 1)
    .starts_with("This suits everyone")
}

test "gooseberries that are safe but go hungry get advice of their own" {
  for verdict in [Verdict.stranded, Verdict.hungry] {
    expect words(worst_trouble(:thriving, :thriving, verdict), usual_setting)
      .starts_with("Gooseberries miss the food. At flow 5")
    expect words(worst_trouble(:thriving, :thriving, verdict), gooseberry_setting)
      .starts_with("Gooseberries miss the food, even in this sweep. Try feeding")
  }
}

test "the same aims on other inlets aren't the advised setting" {
  expect is_sweep(gooseberry_setting)
  expect not is_sweep(aimed([(-25, 5), (80, 5), (80, 5)]))
}

test "with README.md's setting, nobody is knocked in at least eight of ten real feedings" {
  set_time_limit(120s)
  var unharmed = 0
  for seed in 0..10 {
    var kept = with_gooseberries(gooseberry_setting, [24, 24]), rng = random.new(seed)
    for step in 0..1800 {
      if step % 200 == 50 and step < 1600 { kept.feed(1, edit rng) }
      kept.advance(edit rng)
    }

    expect kept.food.released == 240
    if kept.jellies.all(jelly => jelly.knocks == 0) { unharmed += 1 }
  }

  expect unharmed >= 8
}

test "most settings near README.md's suit all three kinds too, and so do others that are far from it" {
  set_time_limit(120s)
  var suited = 0
  for (aim, flow) in [(70, 5), (70, 6), (80, 5), (80, 6)] {
    for across in [(-30, 5), (-20, 5), (-30, 6), (-20, 6)] {
      kept = with_gooseberries(aimed([(aim, flow), across, (aim, flow)]), [24, 24])
      if advice_for(kept, 1).starts_with("This suits everyone") { suited += 1 }
    }
  }

  expect suited >= 12
  from_a = with_gooseberries(aimed([(-20, 5), (70, 5), (70, 5)]), [24, 24])
  from_c = with_gooseberries(aimed([(70, 7), (70, 7), (-30, 5)]), [24, 24])
  expect [advice_for(from_a, 0), advice_for(from_c, 2)].all(
    it => it.starts_with("This suits everyone")
  )
}

test "wherever the inlets are, the gooseberries' setting is advised exactly when it isn't made" (
  placed: Inlets,
  feeding_inlet: InletIndex,
  placements: Placements,
  slip: (InletIndex, Bool)?,
) {
  set_time_limit(120s)

  // The keeper follows the advice, though perhaps with one slip.
  var inlets = placed.map(inlet => Inlet { ..inlet, aim: 80, flow: 5 })
  lowest = inlet.indexes.min_by(i => (inlets[i].place - 180).abs()) else panic("there's no inlet")
  inlets[lowest].aim = -25
  if slip is some((i, is_aim)) {
    if is_aim { inlets[i].aim -= 1 } else { inlets[i].flow = 3 }
  }

  kept = stocked([inlets[0], inlets[1], inlets[2]], placements)
  given = advice_for(kept, feeding_inlet)
  if given.starts_with("Gooseberries") {
    expect given.contains("aim the upper inlets 80°") == (slip is not none)
    expect given.contains("Try ") == (slip is none)
  }
}
