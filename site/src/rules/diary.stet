// What the keeper writes down each morning, by comparing the tank with the evening before.
import json { Json }
import ./names { listed, name_of }
import ./post { Swap }
import ./tank { Tank }

pub data Entry {
  key day: Size,
  eaten: Int,
  filtered: Int,
  mended: Int = 0,
  hatched: List<Size> = [],
  came_of_age: List<Size> = [],
  grew: List<Size> = [],
  shrank: List<Size> = [],
  is_crowded: Bool = false,
  swap: Swap? = none,
}

pub Entry is Json

pub fn Entry.new(day: Size, evening: Tank, morning: Tank, swap: Swap?) -> Entry {
  require morning.jellies.size >= evening.jellies.size

  // What was still floating at lights out is filtered out overnight.
  claim result.eaten + result.filtered == evening.food.released

  food = evening.food
  newcomers = morning.jellies[evening.jellies.size..]
  var entry = Entry {
    day,
    eaten: food.eaten,
    filtered: food.filtered + food.floating.size,
    hatched: newcomers.map(jelly => jelly.id),
    is_crowded: not morning.has_room()
      and evening.jellies.count(jelly => jelly.condition.will_spawn()) > newcomers.size,
    swap,
  }

  for i, jelly in evening.jellies {
    (before, after) = (jelly.condition, morning.jellies[i].condition)
    entry.mended += before.paddles.torn_count() - after.paddles.torn_count()
    if after.length < before.length {
      entry.shrank.push(jelly.id)
    } else if after.is_adult() != before.is_adult() {
      entry.came_of_age.push(jelly.id)
    } else if after.length > before.length {
      entry.grew.push(jelly.id)
    }
  }

  entry
}

// The day's swap, and then the night's news, with the best first.
pub fn Entry.sentences(self) -> List<Text> {
  var lines = List<Text>()
  if not @hatched.is_empty() { lines.push("{listed(@hatched)} hatched.") }
  if not @came_of_age.is_empty() { lines.push("{listed(@came_of_age)} came of age.") }
  if not @grew.is_empty() { lines.push("{listed(@grew)} grew.") }
  if @mended > 0 {
    lines.push("{@mended.with_noun("paddle", "paddles")} mended.")
  }

  if not @shrank.is_empty() { lines.push("{listed(@shrank)} went hungry and shrank.") }
  if @is_crowded { lines.push("There was no room for more hatchlings.") }
  if lines.is_empty() { lines.push("It was a quiet night.") }
  if @swap is some(swap) {
    lines.insert(0, "{name_of(swap.left)} left and {name_of(swap.came)} came.")
  }

  lines
}
