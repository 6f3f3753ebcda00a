// The advice under a forecast, which is about its worst trouble.
import ./forecast { Forecast, Verdict }
import ./inlet { Inlet }

// The sweep is a setting that carries gooseberries past the drain, and usually suits every kind.
// The two upper inlets turn the water clockwise, and the lowest is aimed against them.
const sweep_flow = 5
const degrees_clockwise = 80
const degrees_against = 25

const try_sweep = "At flow {sweep_flow}, aim the upper inlets {degrees_clockwise}° clockwise and the lowest {degrees_against}° against, and feed from it."

// Easing the lowest inlet to this flow is only a guess, for when the sweep isn't enough.
const eased_flow = 3

type Trouble =
  | gooseberries_scrape
  | adults_scrape
  | hatchlings_scrape
  | gooseberries_unfed
  | hatchlings_stranded
  | lobed_unfed
  | no_trouble

pub fn advice_on(forecast: Forecast) -> Text {
  // It praises a setting exactly when every kind that's there drifts through the food.
  claim result.starts_with("This suits everyone")
    == (forecast.adults is :thriving | :absent
      and forecast.hatchlings is :thriving | :absent
      and forecast.gooseberries is :thriving | :absent)

  words(worst_trouble(forecast.adults, forecast.hatchlings, forecast.gooseberries), forecast.inlets)
}

table worst_trouble(adults: Verdict, hatchlings: Verdict, gooseberries: Verdict) -> Trouble {
  _                    | _                    | :scraping            => :gooseberries_scrape
  :scraping            | _                    | _                    => :adults_scrape
  _                    | :scraping            | _                    => :hatchlings_scrape
  _                    | _                    | :stranded or :hungry => :gooseberries_unfed
  _                    | :stranded            | _                    => :hatchlings_stranded
  :thriving or :absent | :thriving or :absent | _                    => :no_trouble
  _                    | _                    | _                    => :lobed_unfed
}

fn words(trouble: Trouble, inlets: [Inlet]) -> Text {
  match trouble {
    :gooseberries_scrape if is_sweep(inlets) => "Gooseberries float up to the drain, even in this sweep. Try easing the lowest inlet to flow {eased_flow}."
    :gooseberries_scrape => "Gooseberries float up to the drain. {try_sweep}"
    :gooseberries_unfed if is_sweep(inlets) => "Gooseberries miss the food, even in this sweep. Try feeding from another inlet, or easing the lowest to flow {eased_flow}."
    :gooseberries_unfed => "Gooseberries miss the food. {try_sweep}"
    :adults_scrape => "Only a steady sweep along the glass holds adults off it. Too slow and they sink, too fast and they're flung."
    :hatchlings_scrape =>
      "Hatchlings fetch up where the water is slack. Keep it moving all the way round."
    :hatchlings_stranded => "Hatchlings gather in the eddy's eye. Aim one inlet across it, a little against the turn, and feed from there."
    :lobed_unfed =>
      "Everyone is safe, but the food passes some by. Try another aim, or feed from another inlet."
    :no_trouble => "This suits everyone. Feed a pinch at a time, as the hungry ones come by."
  }
}

fn is_sweep(inlets: [Inlet]) -> Bool {
  inlets.all(inlet => inlet.flow == sweep_flow)
    and inlets.count(inlet => inlet.aim == degrees_clockwise) == 2
    and inlets.any(
      inlet => inlet.aim == -degrees_against and inlets.all(other => not other.is_below(inlet))
    )
}
