// A jelly's eight rows of paddles: which are torn, which are beating, and so which shimmer.
import json { Json }

pub const row_count = 8
pub const row_size = 8
pub const paddle_count = row_count * row_size

// How many nights the worst tear takes to mend.
pub const deepest_tear = 4

// The first four rows are on the jelly's right side, and the rest are on its left.
pub type Row = Int where 0 <= it < row_count

// A paddle's place in its row, from the tail to the mouth.
pub type Seat = Int where 0 <= it < row_size

// How many nights a paddle needs to be whole again. An intact one needs none.
pub type Tear = Int where 0 <= it <= deepest_tear

// A jelly turns by resting the rows on the inside of the turn, and a knock halts them all.
pub type Stroke = ahead | left | right | halted
pub Stroke is Json

pub table is_beating(stroke: Stroke, row: Row) -> Bool {
  :ahead | _     => true
  :left  | 0..=3 => true
  :right | 4..=7 => true
  _      | _     => false
}

pub type Paddles { tears: [Tear; paddle_count] }
pub Paddles is Json

pub fn Paddles.new() -> Paddles { Paddles { tears: [0; paddle_count] } }

pub fn Paddles.tear_at(self, row: Row, seat: Seat) -> Tear { @tears[row * row_size + seat] }

pub fn Paddles.torn_count(self) -> Int {
  claim result == paddle_count - @tears.count(tear => tear == 0)

  @tears.count(tear => tear > 0)
}

pub fn Paddles.nights_to_mend(self) -> Int { @tears.max() else 0 }

pub fn Paddles.shimmers(self, stroke: Stroke, row: Row, seat: Seat) -> Bool {
  claim result == (@tear_at(row, seat) == 0 and is_beating(stroke, row))
  claim if stroke == :halted { not result }

  is_beating(stroke, row) and @tears[row * row_size + seat] == 0
}

// How many paddles are both intact and beating.
pub spec fn Paddles.at_work(self, stroke: Stroke) -> Int {
  claim 0 <= result <= paddle_count
  claim if stroke == :halted or @torn_count() == paddle_count { result == 0 }

  range_list(0, paddle_count).count(i => @is_at_work(stroke, i))
}

spec fn Paddles.is_at_work(self, stroke: Stroke, i: Int) -> Bool {
  0 <= i < paddle_count and @tears[i] == 0 and is_beating(stroke, i / row_size)
}

// The share of the paddles that are driving the jelly along.
pub fn Paddles.thrust(self, stroke: Stroke) -> F64 {
  claim identical(result, F64(@at_work(stroke)) / 64.0)

  var working = 0
  for row in 0..row_count {
    invariant working == range_list(0, row * row_size).count(i => @is_at_work(stroke, i))

    for seat in 0..row_size {
      invariant working == range_list(0, row * row_size + seat).count(i => @is_at_work(stroke, i))

      if @shimmers(stroke, row, seat) { working += 1 }
    }
  }

  F64(working) / F64(paddle_count)
}

pub spec fn Paddles.is_no_better_than(self, earlier: Paddles) -> Bool {
  every i in 0..paddle_count { @tears[i] >= earlier.tears[i] }
}

pub spec fn Paddles.is_a_night_on_from(self, earlier: Paddles) -> Bool {
  every i in 0..paddle_count { @tears[i] == max(0, earlier.tears[i] - 1) }
}

// Tears one paddle. A tear that's already deeper stays as it is.
pub fn Paddles.tear(edit self, row: Row, seat: Seat, depth: Tear) {
  claim @tear_at(row, seat) == max(depth, old @tear_at(row, seat))
  claim every i in 0..paddle_count { i == row * row_size + seat or @tears[i] == (old @tears)[i] }
  claim @torn_count()
    == old @torn_count() + (if old @tear_at(row, seat) == 0 and depth > 0 { 1 } else { 0 })

  @tears[row * row_size + seat] = max(depth, @tear_at(row, seat))
}

// One night's mending.
pub fn Paddles.mend(edit self) {
  claim every row: Row {
    every seat: Seat { @tear_at(row, seat) == max(0, old @tear_at(row, seat) - 1) }
  }

  for edit tear in @tears { tear = max(0, tear - 1) }
}
