// How a jelly is doing: what it has eaten today, what's torn, and what a night makes of that.
import json { Json }
import ./glass
import ./paddles { Paddles }

pub const hatching_length = 12
const greatest_length = 72

// A jelly with more torn paddles than this spends the night mending, and doesn't grow.
pub const most_torn_to_thrive = 6

// An adult spawns each time that it has thrived for this many nights in a row.
pub const nights_to_spawn = 2

// Millimeters from the tail to the mouth.
pub type Length = Int where hatching_length <= it <= greatest_length

pub table Species | adult_length: Length | full_length: Length {
  lobed           | 36                   | greatest_length
  gooseberry      | 21                   | 30
}

pub Species is Json

// A lobed hatchling fishes with two tentacles, which reach this many millimeters past its body. A
// lobed adult has lost them, and has lobes instead. A gooseberry is the same kind all its life.
pub table Kind | appetite: Int | growth: Int | tentacles: Int {
  hatchling    | 4             | 6           | 11
  adult        | 10            | 3           | 0
  gooseberry   | 6             | 3           | 15
}

// A night passes when the keeper turns the lights out, or while they're away.
pub type Night = lights_out | away

// What the coming night will do to a jelly, as things stand.
pub type Outlook = thriving | too_torn | peckish | starving

pub data Condition {
  species: Species = :lobed,
  length: Length,
  paddles: Paddles = Paddles(),
  meals: Int where 0 <= it <= 10 = 0,
  good_nights: Int where 0 <= it < nights_to_spawn = 0,
  came_by_swap: Bool = false,
} where species == :lobed or length <= Species.gooseberry.full_length

pub Condition is Json

pub fn Condition.is_adult(self) -> Bool { @length >= @species.adult_length }

pub fn Condition.kind(self) -> Kind {
  if @species == :gooseberry { return :gooseberry }
  if @is_adult() { :adult } else { :hatchling }
}

// The radius of a circle that holds the whole animal.
pub fn Condition.radius(self) -> glass.Radius {
  spec reach_mm = F64(@length) / 2.0 + F64(@figures().tentacles)
  claim (result * 200.0 - reach_mm).abs() <= 1e-9
  claim never panics

  (F64(@length) / 2.0 + F64(@kind().tentacles)) / glass.radius_mm
}

pub fn Condition.is_full(self) -> Bool {
  claim result == (@meals >= @figures().appetite)

  @meals >= @kind().appetite
}

pub fn Condition.is_too_torn(self) -> Bool { @paddles.torn_count() > most_torn_to_thrive }

pub fn Condition.outlook(self) -> Outlook {
  if @meals == 0 { return :starving }
  if not @is_full() { return :peckish }
  if @is_too_torn() { :too_torn } else { :thriving }
}

pub fn Condition.will_spawn(self) -> Bool {
  // Only a grown, fed and nearly whole jelly multiplies.
  claim if result {
    @length >= @figures().adult_from and @meals >= @figures().appetite
  }

  claim if result { @paddles.torn_count() <= most_torn_to_thrive }

  // It does so on its second thriving night in a row.
  claim result == (@length >= @figures().adult_from and @is_thriving() and @good_nights == 1)

  @is_adult() and @outlook() == :thriving and @good_nights + 1 == nights_to_spawn
}

// The jelly as it will be in the morning. A starved one shrinks, as real ones do, and never dies.
pub fn Condition.after_night(self) -> Condition {
  spec is_healthy = @meals >= @kind().appetite and @paddles.torn_count() <= most_torn_to_thrive
  claim (result.length > @length) == (is_healthy and @length < @species.full_length)
  claim (result.length < @length) == (@meals == 0 and @length > hatching_length)
  claim every row: paddles.Row {
    every seat: paddles.Seat {
      result.paddles.tear_at(row, seat) == max(0, @paddles.tear_at(row, seat) - 1)
    }
  }

  claim result.meals == 0 and result.species == @species and result.came_by_swap == @came_by_swap
  claim if @is_thriving() {
    result.length == min(@length + @figures().growth, @figures().up_to)
  }

  claim if not @is_thriving() {
    result.length == (if @meals == 0 { max(@length - 1, 12) } else { @length })
  }

  claim (result.good_nights == 1)
    == (@length >= @figures().adult_from and @is_thriving() and @good_nights == 0)

  length = match @outlook() {
    :thriving => min(@length + @kind().growth, @species.full_length)
    :starving => max(@length - 1, hatching_length)
    :too_torn | :peckish => @length
  }

  is_good_night = @is_adult() and @outlook() == :thriving
  good_nights = if is_good_night { (@good_nights + 1) % nights_to_spawn } else { 0 }
  var mended = @paddles
  mended.mend()
  Condition { ..self, length, paddles: mended, meals: 0, good_nights }
}

// The jelly after a night on which its tears mend, and nothing else happens to it.
pub fn Condition.only_mended(self) -> Condition {
  var mended = @paddles
  mended.mend()
  Condition { ..self, paddles: mended, meals: 0 }
}

// What each kind of night has to make of a jelly.
pub spec fn Condition.is_morning_after(self, evening: Condition, night: Night) -> Bool {
  if night == :lights_out or evening.is_thriving() { return self == evening.after_night() }
  @species == evening.species
    and @came_by_swap == evening.came_by_swap
    and @length == evening.length
    and @good_nights == evening.good_nights
    and @meals == 0
    and @paddles.is_a_night_on_from(evening.paddles)
}

spec data Figures { appetite: Int, growth: Int, tentacles: Int, adult_from: Int, up_to: Int }

// The README's numbers, written out so that a slip in a constant can't change a claim too.
spec fn Condition.figures(self) -> Figures {
  match @species {
    :gooseberry => Figures { appetite: 6, growth: 3, tentacles: 15, adult_from: 21, up_to: 30 }
    :lobed if @length < 36 => Figures {
      appetite: 4,
      growth: 6,
      tentacles: 11,
      adult_from: 36,
      up_to: 72,
    }
    :lobed => Figures { appetite: 10, growth: 3, tentacles: 0, adult_from: 36, up_to: 72 }
  }
}

pub spec fn Condition.is_thriving(self) -> Bool {
  @meals >= @figures().appetite and @paddles.torn_count() <= 6
}

// It hasn't shrunk, and an adult's run of thriving nights has gone on, or else ended in spawning.
pub spec fn Condition.is_no_worse_than(self, earlier: Condition) -> Bool {
  keeps_run = earlier.length < earlier.figures().adult_from
    or @good_nights >= earlier.good_nights
    or earlier.will_spawn()
  @length >= earlier.length and keeps_run
}
