// What a setting of the inlets will do. It's a guide and not a promise, since a knock can come
// later, or with other feeding. trial.stet works it out, and advice.stet says what to try next.
import ./condition { Kind }
import ./inlet { Inlets }
import ./vector { Vector }

// The food's trail is the squares of this width that it passes through.
pub const patch_width = 0.04

pub data Patch { column: Int, row: Int }

pub fn patch_at(point: Vector) -> Patch {
  column = (point.x / patch_width).round().to_int() else panic("a speck has no place")
  row = (point.y / patch_width).round().to_int() else panic("a speck has no place")
  Patch { column, row }
}

pub fn Patch.center(self) -> Vector { Vector { x: F64(@column), y: F64(@row) } * patch_width }

pub table Verdict | words: Str {
  scraping        | "scrape the glass"
  stranded        | "stranded in the middle"
  hungry          | "miss most of the food"
  thriving        | "drift through the food"
  absent          | "none in the tank"
}

// One jelly's path, from where it is to where the trial leaves it.
pub data Track { kind: Kind, points: List<Vector> }

// `inlets` is the setting that was tried, and `knocked` has the ids of the jellies that met the
// glass.
pub data Forecast {
  inlets: Inlets,
  adults: Verdict,
  hatchlings: Verdict,
  gooseberries: Verdict,
  knocked: List<Size>,
  percent_filtered: Int,
  tracks: List<Track>,
  food_trail: Set<Patch>,
  knock_spots: List<Vector>,
}
