// How a jelly is doing: what it has eaten today, what's torn, and what a night makes of that.
import json { Json }
import ./glass
import ./paddles { Paddles }

pub const hatching_length = 12
const greatest_length = 72

// A jelly with more torn paddles than this spends the night mending, and doesn't grow.
pub const most_torn_to_thrive = 6

// An adult spawns each time that it has thrived for this many nights in a row.
pub const nights_to_spawn = 2

// Millimeters from the tail to the mouth.
pub type Length = Int where hatching_length <= it <= greatest_length

pub table Species | adult_length: Length | full_length: Length {
  lobed           | 36                   | greatest_length
  gooseberry      | 21                   | 30
}

pub Species is Json

// A lobed hatchling fishes with two tentacles, which reach this many millimeters past its body. A
// lobed adult has lost them, and has lobes instead. A gooseberry is the same kind all its life.
pub table Kind | appetite: Int | growth: Int | tentacles: Int {
  hatchling    | 4             | 6           | 11
  adult        | 10            | 3           | 0
  gooseberry   | 6             | 3           | 15
}

// A night passes when the keeper turns the lights out, or while they're away.
pub type Night = lights_out | away

// What the coming night will do to a jelly, as things stand.
pub type Outlook = thriving | too_torn | peckish | starving

pub data Condition {
  species: Species = :lobed,
  length: Length,
  paddles: Paddles = Paddles(),
  meals: Int where 0 <= it <= 10 = 0,
  good_nights: Int where 0 <= it < nights_to_spawn = 0,
  came_by_swap: Bool = false,
} where species == :lobed or length <= Species.gooseberry.full_length

pub Condition is Json

pub fn Condition.is_adult(self) -> Bool { @length >= @species.adult_length }

pub fn Condition.kind(self) -> Kind {
  if @species == :gooseberry { return :gooseberry }
  if @is_adult() { :adult } else { :hatchling }
}

// The radius of a circle that holds the whole animal.
pub fn Condition.radius(self) -> glass.Radius {
  spec reach_mm = F64(@length) / 2.0 + F64(@figures().tentacles)
  claim (result * 200.0 - reach_mm).abs() <= 1e-9
  claim never panics

  (F64(@length) / 2.0 + F64(@kind().tentacles)) / glass.radius_mm
}

pub fn Condition.is_full(self) -> Bool {
  claim result == (@meals >= @figures().appetite)

  @meals >= @kind().appetite
}

pub fn Condition.is_too_torn(self) -> Bool { @paddles.torn_count() > most_torn_to_thrive }

pub fn Condition.outlook(self) -> Outlook {
  if @meals == 0 { return :starving }
  if not @is_full() { return :peckish }
  if @is_too_torn() { :too_torn } else { :thriving }
}

pub fn Condition.will_spawn(self) -> Bool {
  // An adult multiplies on its second thriving night in a row.
  claim result == (@length >= @figures().adult_from and @is_thriving() and @good_nights == 1)

  @is_adult() and @outlook() == :thriving and @good_nights + 1 == nights_to_spawn
}

// Whether its tears mend in this night, and nothing else happens to it. That's how being away does
// no harm.
pub fn Condition.only_mends(self, night: Night) -> Bool {
  night == :away and @outlook() != :thriving
}

// The jelly as it will be in the morning. A starved one shrinks, as real ones do, and never dies.
pub fn Condition.after_night(self, night: Night) -> Condition {
  claim result.is_morning_after(self, night)

  var mended = Condition { ..self, meals: 0 }
  mended.paddles.mend()
  if @only_mends(night) { return mended }

  length = match @outlook() {
    :thriving => min(@length + @kind().growth, @species.full_length)
    :starving => max(@length - 1, hatching_length)
    :too_torn | :peckish => @length
  }

  is_good_night = @is_adult() and @outlook() == :thriving
  good_nights = if is_good_night { (@good_nights + 1) % nights_to_spawn } else { 0 }
  Condition { ..mended, length, good_nights }
}

// All that a night has to make of a jelly. This is written apart from `after_night`, so that one
// slip can't change both.
pub spec fn Condition.is_morning_after(self, evening: Condition, night: Night) -> Bool {
  figures = evening.figures()
  has_right_length_and_run = if evening.is_thriving() {
    @length == min(evening.length + figures.growth, figures.up_to)
      and (@good_nights == 1) == (evening.length >= figures.adult_from and evening.good_nights == 0)
  } else if night == :away {
    @length == evening.length and @good_nights == evening.good_nights
  } else {
    @length == (if evening.meals == 0 { max(evening.length - 1, 12) } else { evening.length })
      and @good_nights == 0
  }

  has_right_length_and_run
    and @meals == 0
    and @paddles.is_a_night_on_from(evening.paddles)
    and @species == evening.species
    and @came_by_swap == evening.came_by_swap
}

spec data Figures { appetite: Int, growth: Int, tentacles: Int, adult_from: Int, up_to: Int }

// The README's numbers, written out so that a slip in a constant can't change a claim too.
spec fn Condition.figures(self) -> Figures {
  match @species {
    :gooseberry => Figures { appetite: 6, growth: 3, tentacles: 15, adult_from: 21, up_to: 30 }
    :lobed if @length < 36 => Figures {
      appetite: 4,
      growth: 6,
      tentacles: 11,
      adult_from: 36,
      up_to: 72,
    }
    :lobed => Figures { appetite: 10, growth: 3, tentacles: 0, adult_from: 36, up_to: 72 }
  }
}

pub spec fn Condition.is_thriving(self) -> Bool {
  @meals >= @figures().appetite and @paddles.torn_count() <= 6
}

// It hasn't shrunk, and an adult's run of thriving nights has gone on, or else ended in spawning.
pub spec fn Condition.is_no_worse_than(self, earlier: Condition) -> Bool {
  keeps_run = earlier.length < earlier.figures().adult_from
    or @good_nights >= earlier.good_nights
    or earlier.will_spawn()
  @length >= earlier.length and keeps_run
}
