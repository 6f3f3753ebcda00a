// The letters in which other aquariums offer a swap: what each wants, and what it sends.
import ./condition { Condition, Species }
import ./paddles { Paddles }

// They come in this order, round and round.
pub table Letter | sender: Str             | line: Str {
  saltmarsh      | "Saltmarsh Aquarium"    | "Our new hall needs one grand jelly, and we have gooseberries to spare."
  tidepool       | "Tidepool School"       | "The children would love to watch a hatchling grow its lobes."
  north_quay     | "North Quay Laboratory" | "We're measuring how gooseberries fish, and ours never reach full size."
  lantern_bay    | "Lantern Bay Rescue"    | "Could you nurse one that came in on a storm? We'd like a home-bred berry for its tank."
}

pub table wants(letter: Letter) -> Str {
  :saltmarsh   => "A lobed jelly of 60 mm or more"
  :tidepool    => "A lobed hatchling of 24 mm or more"
  :north_quay  => "A 30 mm gooseberry"
  :lantern_bay => "A gooseberry that hatched in this tank"
}

pub table sends(letter: Letter) -> Str {
  :saltmarsh   => "A whole 24 mm gooseberry"
  :tidepool    => "A whole 18 mm gooseberry"
  :north_quay  => "A whole 18 mm lobed hatchling"
  :lantern_bay => "A 48 mm lobed adult with 16 torn paddles, four nights from whole"
}

// Something that a letter wants, and a jelly may lack.
pub type Need = species(Species) | length(Int) | youth | home_hatching | wholeness

fn Letter.needs(self) -> List<Need> {
  match self {
    :saltmarsh => [:species(:lobed), :length(60), :wholeness]
    :tidepool => [:species(:lobed), :youth, :length(24), :wholeness]
    :north_quay => [:species(:gooseberry), :length(30), :wholeness]
    :lantern_bay => [:species(:gooseberry), :home_hatching, :wholeness]
  }
}

fn Need.is_met_by(self, jelly: Condition) -> Bool {
  match self {
    :species(species) => jelly.species == species
    :length(least) => jelly.length >= least
    :youth => not jelly.is_adult()
    :home_hatching => not jelly.came_by_swap
    :wholeness => jelly.paddles.torn_count() == 0
  }
}

pub fn Letter.lacks(self, jelly: Condition) -> List<Need> {
  claim result.is_empty() == @is_fitted_by(jelly)

  @needs().filter(need => not need.is_met_by(jelly))
}

// The jelly that comes in return.
pub fn Letter.newcomer(self) -> Condition {
  claim result.came_by_swap and result.meals == 0 and result.good_nights == 0

  sent = match self {
    :saltmarsh => Condition { species: :gooseberry, length: 24 }
    :tidepool => Condition { species: :gooseberry, length: 18 }
    :north_quay => Condition { length: 18 }
    :lantern_bay => Condition { length: 48, paddles: storm_worn() }
  }

  Condition { ..sent, came_by_swap: true }
}

fn storm_worn() -> Paddles {
  var worn = Paddles()
  for row in 2..6 {
    for seat in 2..6 { worn.tear(row, seat, paddles.deepest_tear) }
  }

  worn
}

// The README's table, written out apart from `needs` so that one slip can't change both.
pub spec fn Letter.is_fitted_by(self, jelly: Condition) -> Bool {
  jelly.paddles.torn_count() == 0 and match self {
    :saltmarsh => jelly.species == :lobed and jelly.length >= 60
    :tidepool => jelly.species == :lobed and 24 <= jelly.length <= 35
    :north_quay => jelly.species == :gooseberry and jelly.length == 30
    :lantern_bay => jelly.species == :gooseberry and not jelly.came_by_swap
  }
}
