import random
import ./condition { Species }
import ./inlet { InletIndex }
import ./letters { Letter }
import ./names
import ./samples { adult, evening_of, lengths, serve, two_species, wheel, with_meals }

// A day on which the last inlet cuts across the wheel, and the whole ration is given.
fn spend_good_day(edit aquarium: Aquarium) {
  var rng = random.new(aquarium.day)
  aquarium.tank.inlets = wheel(5, last_aim: -20)
  for step in 0..2400 {
    if step % 240 == 120 { aquarium.tank.feed(2, edit rng) }
    aquarium.tank.advance(edit rng)
  }
}

test "after a good day, the healthy grow, one spawns, and the torn one only mends" {
  var aquarium = Aquarium()
  spend_good_day(edit aquarium)
  aquarium.pass_night()
  expect lengths(aquarium.tank) == [69, 60, 48, 30, 24, 12]
  expect (aquarium.day, aquarium.diary[0].eaten, aquarium.diary[0].filtered) == (2, 38, 202)
  expect aquarium.diary[0].sentences()
    == ["Iris hatched.", "Opal, Prism, Pip and Dot grew.", "3 paddles mended."]
  expect aquarium.tank.food.pinches_left() == 8 and aquarium.tank.food.floating.is_empty()
}

test "good days fill the tank, and then the diary says that there's no room" {
  set_time_limit(120s)
  var aquarium = Aquarium()
  for _ in 0..8 {
    spend_good_day(edit aquarium)
    aquarium.pass_night()
  }

  expect aquarium.tank.jellies.map(jelly => Int(jelly.id)) == List.filled_by(12, i => i)
  expect aquarium.diary[0].sentences().has("There was no room for more hatchlings.")
  expect aquarium.diary[6].day == 2 and aquarium.diary[6].sentences().has("Pip came of age.")
}

test "jellies that are never fed shrink back to hatchlings, and none dies" {
  var aquarium = Aquarium()
  aquarium.pass_night()
  expect aquarium.diary[0].sentences()
    == ["3 paddles mended.", "Opal, Prism, Wisp, Pip and Dot went hungry and shrank."]

  for _ in 0..60 { aquarium.pass_night() }
  expect lengths(aquarium.tank) == [12, 12, 12, 12, 12]
  expect aquarium.diary.size == 30 and aquarium.diary[0].sentences() == ["It was a quiet night."]
}

test "an aquarium reads back from JSON just as it was" {
  var aquarium = Aquarium()
  aquarium.pass_night()
  spend_good_day(edit aquarium)
  expect json.try_decode<Aquarium>(json.encode(aquarium)) == aquarium
}

test "a clock that's set back passes no night, and an hour from then does" {
  now = Clock.now()
  var aquarium = Aquarium()
  expect not aquarium.look_in(now) and not aquarium.look_in(now - 48h)
  expect aquarium.look_in(now - 47h) and aquarium.day == 2
}

test "leaving after feeding brings growth, and leaving before it costs nothing" {
  now = Clock.now()
  var aquarium = Aquarium { ..Aquarium(), seen_at: now }
  expect aquarium.look_in(now + 24h) and lengths(aquarium.tank) == [66, 57, 48, 24, 18]
  expect aquarium.diary[0].sentences() == ["3 paddles mended."]
  spend_good_day(edit aquarium)
  expect aquarium.look_in(now + 48h) and lengths(aquarium.tank) == [69, 60, 51, 30, 24, 12]
}

// The first five, after these meals. Opal and Prism each have one thriving night behind them.
fn evening_with(meals: [Int]) -> Aquarium {
  var aquarium = Aquarium { ..Aquarium(), seen_at: Clock.now() }
  aquarium.tank = Tank(first_inlets)
  for i, jelly in Aquarium().tank.jellies {
    condition = Condition { ..jelly.condition, good_nights: if i < 2 { 1 } else { 0 } }
    aquarium.tank.add(condition, jelly.center, jelly.heading)
  }

  serve(edit aquarium, meals)
  aquarium
}

// Who hatches at lights out, after a day of these meals.
fn hatched_after(edit aquarium: Aquarium, meals: [Int]) -> Text {
  serve(edit aquarium, meals)
  aquarium.pass_night()
  names.listed(aquarium.diary[0].hatched)
}

test "a run of thriving nights outlasts a pinch that was left uneaten" {
  var aquarium = Aquarium { ..Aquarium(), seen_at: Clock.now() }, rng = random.new(1)
  aquarium.tank.feed(0, edit rng)
  expect aquarium.look_in(Clock.now() + 61m) and lengths(aquarium.tank) == [66, 57, 48, 24, 18]
  expect hatched_after(edit aquarium, [10]) == "Iris" and lengths(aquarium.tank)[0] == 69
}

test "while the keeper is away, the thriving grow and spawn, and the rest only mend" {
  var aquarium = evening_with([10, 3])
  expect aquarium.look_in(Clock.now() + 72h) and aquarium.day == 2
  expect lengths(aquarium.tank) == [69, 57, 48, 24, 18, 12]
  expect aquarium.diary[0].sentences() == ["Iris hatched.", "Opal grew.", "3 paddles mended."]
  expect hatched_after(edit aquarium, [0, 10]) == "Halo"
}

test "at lights out, the starved shrink, and the peckish lose their run" {
  var aquarium = evening_with([10, 3])
  aquarium.pass_night()
  expect lengths(aquarium.tank) == [69, 57, 47, 23, 17, 12] and aquarium.diary[0].hatched == [5]
  expect hatched_after(edit aquarium, [0, 10]) == ""
  expect hatched_after(edit aquarium, [0, 10]) == "Halo"
}

fn four_gooseberries() -> Aquarium {
  evening_of([
    Condition { species: :gooseberry, length: 29, meals: 6, good_nights: 1 },
    Condition { species: :gooseberry, length: 24, meals: 5, good_nights: 1 },
    Condition { species: :gooseberry, length: 18, meals: 6 },
    Condition { species: :gooseberry, length: 24 },
  ])
}

test "at lights out, gooseberries grow, come of age, shrink and have their own young" {
  var aquarium = four_gooseberries()
  aquarium.pass_night()
  expect lengths(aquarium.tank) == [30, 24, 21, 23, 12]
  expect aquarium.tank.jellies.all(jelly => jelly.condition.species == :gooseberry)
  expect aquarium.tank.jellies[1].condition.good_nights == 0
  expect aquarium.diary[0].sentences()
    == ["Dot hatched.", "Wisp came of age.", "Opal grew.", "Pip went hungry and shrank."]
}

test "in a night away, no gooseberry shrinks or loses its run" {
  var aquarium = four_gooseberries()
  expect aquarium.look_in(Clock.now() + 2h) and lengths(aquarium.tank) == [30, 24, 21, 24, 12]
  expect aquarium.tank.jellies.all(jelly => jelly.condition.species == :gooseberry)
  expect aquarium.tank.jellies[1].condition.good_nights == 1
}

// The species of those that hatch in a night.
fn young_after(edit aquarium: Aquarium, night: Night) -> List<Species> {
  count = aquarium.tank.jellies.size
  if night == :away { expect aquarium.look_in(Clock.now() + 2h) } else { aquarium.pass_night() }
  aquarium.tank.jellies[count..].map(jelly => jelly.condition.species)
}

test "the last place goes to the species with fewer jellies, and both parents start afresh" {
  (many, few) = each((Species.lobed, Species.gooseberry), (Species.gooseberry, Species.lobed))
  var aquarium = two_species(many, (9, 2), [0, 10])
  expect young_after(edit aquarium, each(Night.all)) == [few]
  expect aquarium.tank.jellies[11].condition == Condition { species: few, length: 12 }
  expect aquarium.tank.jellies.all(jelly => jelly.condition.good_nights == 0)
  expect aquarium.diary[0].sentences().has("There was no room for more hatchlings.")
}

test "with equal numbers in the evening, the roster's order decides for the whole night" {
  first = each(Species.all)
  var aquarium = two_species(first, (5, 5), [0, 1, 9])
  expect young_after(edit aquarium, each(Night.all)) == [first, first]
}

test "the species with fewer jellies spawns first even when there's room for all" {
  var aquarium = two_species(:lobed, (3, 1), [0, 3])
  expect young_after(edit aquarium, each(Night.all)) == [:gooseberry, :lobed]
  expect not aquarium.diary[0].is_crowded
}

test "it's the jellies that are counted, and not the parents" {
  var aquarium = two_species(:lobed, (6, 3), [0, 6, 7, 8])
  expect young_after(edit aquarium, :lights_out) == [:gooseberry, :gooseberry, :gooseberry]
}

data Breeder { species: Species, is_due: Bool }
type Crowd = List<Breeder> where it.size <= 12

test "exactly those that were promised a hatchling get one" (drawn: Crowd, extra: Breeder) {
  // Room is only short in a crowd, so the tank is topped up to nine.
  crowd = drawn + List.filled(max(0, 9 - drawn.size), extra)
  var aquarium = evening_of(crowd.map(one => adult(one.species, one.is_due)))
  evening = copy aquarium.tank
  aquarium.pass_night()

  // A hatchling faces as its parent did, and no two of these face alike.
  parents = aquarium.tank.jellies[crowd.size..].map(young => young.heading)
  for jelly in evening.jellies {
    expect evening.will_have_young(jelly.id) == parents.has(jelly.heading)
  }
}

test "a save with a gooseberry that's longer than 30 mm is refused" {
  saved = json.encode(four_gooseberries())
  expect json.try_decode<Aquarium>(saved.replace(`"length":29`, `"length":30`)) is not none
  expect json.try_decode<Aquarium>(saved.replace(`"length":29`, `"length":31`)) is none
}

test "Dot or Opal, fed by hand in a new tank, is full in twenty seconds nine times in ten" {
  (id, appetite) = each((4, 4), (0, 10))
  var filled = 0
  for seed in 0..50 {
    var tank = Aquarium().tank, rng = random.new(seed)
    expect tank.feed_by_hand(id, edit rng)
    for _ in 0..200 { tank.advance(edit rng) }
    if tank.jellies[id].condition.meals == appetite { filled += 1 }
  }

  expect filled >= 45
}

test "the cloud is at rest, 40 mm across, and centered 20 mm ahead of Dot or 33 ahead of Opal" {
  (id, ahead_mm) = each((4, 20.0), (0, 33.0))
  jelly = Aquarium().tank.jellies[id]
  center_mm = jelly.center * 200.0 + Vector.toward(jelly.heading) * ahead_mm
  var rng = random.new(1), offsets = List<Vector>()
  for _ in 0..40 {
    var tank = Aquarium().tank
    expect tank.feed_by_hand(id, edit rng)
    for speck in tank.food.floating {
      expect speck.velocity == Vector {}
      offsets.push(speck.position * 200.0 - center_mm)
    }
  }

  expect offsets.size == 1200
    and 19.5 < (offsets.map(offset => offset.length()).max() else 0.0) <= 20.0
  expect (offsets.sum(offset => offset.x) / 1200.0).abs() < 1.0
  expect (offsets.sum(offset => offset.y) / 1200.0).abs() < 1.0

  // The inner 20 mm is a quarter of the cloud's area.
  expect 240 < offsets.count(offset => offset.length() < 10.0) < 360
}

test "feeding by hand is refused if it's used, the jelly is full or gone, or no pinch is left" {
  var tank = evening_with([0, 0, 0, 4, 3]).tank, rng = random.new(1)
  (pip, dot) = (copy tank.jellies[3], copy tank.jellies[4])
  expect tank.hindrance_to_feeding(pip) == :full and tank.hindrance_to_feeding(dot) is none
  before = copy tank
  expect not tank.feed_by_hand(3, edit rng)
    and not tank.feed_by_hand(9, edit rng)
    and tank == before

  // The last pinch can go by hand or by an inlet, but not by both.
  for _ in 0..6 { tank.feed(0, edit rng) }
  is_by_hand = each(true, false)
  if is_by_hand { expect tank.feed_by_hand(4, edit rng) }
  tank.feed(0, edit rng)
  expect tank.hindrance_to_feeding(dot) == (if is_by_hand { :used_today } else { :no_pinch })
  expect not tank.feed_by_hand(4, edit rng) and tank.food.released == 240
}

fn waiting(aquarium: Aquarium) -> Offer { aquarium.offer() else panic("no letter is waiting") }

fn fourth_morning() -> Aquarium {
  var aquarium = Aquarium { ..Aquarium(), seen_at: Clock.now() }
  for _ in 0..3 {
    expect aquarium.offer() is none
    aquarium.pass_night()
  }

  aquarium
}

test "the first letter comes on day 4, and Opal can go for a gooseberry" {
  var aquarium = fourth_morning()
  offer = waiting(aquarium)
  expect lengths(aquarium.tank) == [63, 54, 45, 21, 15] and offer.letter() == Letter.all[0]
  expect aquarium.swap(offer, 1) fails Refusal.unfit([:length(60)])
  expect aquarium.swap(offer, 9) fails Refusal.jelly_gone
  expect aquarium.swap(offer, 0) == Swap { left: 0, came: 5 }
  expect lengths(aquarium.tank) == [54, 45, 21, 15, 24] and aquarium.offer() is none
  aquarium.pass_night()
  expect aquarium.diary[0].sentences()[0] == "Opal left and Iris came."
  expect aquarium.diary[0].hatched.is_empty() and lengths(aquarium.tank)[4] == 23
  expect waiting(aquarium).letter() == Letter.all[1] and aquarium.post.swaps == 1
  aquarium.pass_night()
  expect aquarium.diary[0].swap is none
}

test "a swap in a full tank leaves the day's food as it was" {
  var aquarium = Aquarium { ..evening_of(List.filled(12, Condition { length: 66 })), day: 4 }
  var rng = random.new(1)
  for _ in 0..2 { aquarium.tank.feed(0, edit rng) }
  floating = aquarium.tank.food.floating
  saved = json.encode(aquarium)
    .replace(json.encode(floating), json.encode(floating[..45]))
    .replace(`"released":90,"eaten":0,"filtered":30`, `"released":60,"eaten":12,"filtered":3`)
  aquarium = json.decode<Aquarium>(with_meals(saved, aquarium.tank, [7, 5]))
  _ = aquarium.swap(waiting(aquarium), 0)
  food = aquarium.tank.food
  expect (food.floating.size, food.eaten, food.filtered, food.pinches_left()) == (45, 12, 3, 6)
  expect aquarium.tank.jellies.size == 12
  expect json.try_decode<Aquarium>(json.encode(aquarium)) == aquarium
  aquarium.pass_night()
  expect (aquarium.diary[0].eaten, aquarium.diary[0].filtered) == (12, 48)
}

test "after a letter is declined, the next comes with a night away, and never lapses" {
  var aquarium = fourth_morning()
  expect aquarium.decline(waiting(aquarium)) and aquarium.offer() is none
  expect aquarium.look_in(Clock.now() + 72h) and aquarium.day == 5
  second = waiting(aquarium)
  expect second.letter() == Letter.all[1] and aquarium.post.swaps == 0
  for _ in 0..2 { aquarium.pass_night() }
  expect aquarium.offer() == second
}

test "the fourth letter's adult mends in four nights, and the first letter comes round again" {
  var aquarium = evening_of([Condition { species: :gooseberry, length: 12 }])
  aquarium = Aquarium { ..aquarium, day: 9, post: Post { answered: 3 } }
  _ = aquarium.swap(waiting(aquarium), 0)
  var torn = List<Int>()
  for _ in 0..5 {
    torn.push(aquarium.tank.jellies[0].condition.paddles.torn_count())
    aquarium.pass_night()
    expect waiting(aquarium).letter() == Letter.all[0]
  }

  expect torn == [16, 16, 16, 16, 0]
}

test "an old yes can't take up the same letter in a later round, or in another tank" {
  first = Aquarium { ..evening_of([Condition { length: 72 }]), day: 4 }
  var later =
    each(Aquarium { ..first, post: Post { answered: 4 } }, Aquarium { ..first, tank_number: 2 })
  expect waiting(later).letter() == waiting(first).letter() and not later.decline(waiting(first))
  expect later.swap(waiting(first), 0) fails Refusal.letter_gone
}

type Deed =
  | aim(InletIndex, Inlet)
  | feed(InletIndex)
  | feed_by_hand(u8)
  | watch
  | lights_out
  | go_away
  | fill_up
  | rehome(u8)
  | swap
  | decline

type Deeds = List<Deed> where it.size <= 12

fn carry_out(deed: Deed, edit aquarium: Aquarium, edit rng: random.Rng) {
  match deed {
    :aim(index, inlet) => aquarium.tank.inlets[index] = inlet
    :feed(index) => aquarium.tank.feed(index, edit rng)
    :feed_by_hand(id) => _ = aquarium.tank.feed_by_hand(id % 8, edit rng)
    :watch => for _ in 0..80 { aquarium.tank.advance(edit rng) }
    :lights_out => aquarium.pass_night()
    :go_away => _ = aquarium.look_in((aquarium.seen_at else Clock.now()) + 2h)
    :fill_up => while aquarium.tank.has_room() {
      // They start against the glass, where a rounding in the save would put them outside.
      aquarium.tank.add(Condition { length: 70 }, Vector.toward(rng.float() * 6.0), 0.0)
    }
    :rehome(id) => _ = aquarium.tank.rehome(id % 16)
    :swap => if aquarium.offer() is some(offer) {
      fitting =
        aquarium.tank.jellies.first_where(jelly => offer.letter().lacks(jelly.condition).is_empty())
      if fitting?.id is some(id) {
        _ = aquarium.swap(offer, id) catch _ { panic("a jelly that fits was refused") }
      }
    }
    :decline => if aquarium.offer() is some(offer) { _ = aquarium.decline(offer) }
  }
}

// A save that breaks a claim is refused, and the keeper would lose the whole tank.
test "whatever the keeper does, the save reads back and no two jellies share a name" (
  deeds: Deeds,
  has_letter: Bool,
) {
  var aquarium = Aquarium {
    ..Aquarium(),
    seen_at: Clock.now(),
    day: if has_letter { 4 } else { 1 },
  }

  var rng = random.new(1)
  for deed in deeds {
    carry_out(deed, edit aquarium, edit rng)
    expect json.try_decode<Aquarium>(json.encode(aquarium)) == aquarium
    ids = aquarium.tank.jellies.map(jelly => jelly.id)
    expect Set.of(ids.map(names.name_of)).size == ids.size
  }
}

test "whatever the keeper does, a letter that's been answered can't be answered again" (
  deeds: Deeds,
) {
  var aquarium = fourth_morning(), rng = random.new(1), answered = List<Offer>()
  for deed in deeds {
    before = aquarium.offer()
    carry_out(deed, edit aquarium, edit rng)
    if before is some(offer) and aquarium.offer() != offer {
      expect deed is :swap | :decline
      answered.push(offer)
    }

    for offer in answered {
      expect not aquarium.decline(offer)
      for id in 0..16 { expect aquarium.swap(offer, id) fails Refusal.letter_gone }
    }
  }
}

test "whatever the keeper does, a feeding by hand comes back with a night, and only then" (
  deeds: Deeds,
) {
  var aquarium = fourth_morning(), rng = random.new(1)
  expect aquarium.tank.feed_by_hand(0, edit rng)
  for deed in deeds {
    carry_out(deed, edit aquarium, edit rng)
    aquarium = json.decode<Aquarium>(json.encode(aquarium))
    is_morning = deed is :lights_out | :go_away
    for jelly in aquarium.tank.jellies {
      var tank = copy aquarium.tank
      expect tank.feed_by_hand(jelly.id, edit rng) == is_morning
    }

    if is_morning {
      expect aquarium.tank.feed_by_hand(aquarium.tank.jellies[0].id, edit rng)
    }
  }
}

test "a save with a jelly or a speck outside the glass is refused" {
  var aquarium = Aquarium(), rng = random.new(1)
  aquarium.tank.feed(0, edit rng)
  saved = json.encode(aquarium)
  for place in [aquarium.tank.jellies[0].center, aquarium.tank.food.floating[0].position] {
    expect json.try_decode<Aquarium>(saved.replace(json.encode(place), json.encode(place * 1.01)))
      is not none
    expect json.try_decode<Aquarium>(saved.replace(json.encode(place), json.encode(place * 1.5)))
      is none
  }
}
