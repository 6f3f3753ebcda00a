// Everything that lasts from one visit to the next.
import json { Json }
import random { Rng }
import ./condition { Condition, Night }
import ./diary { Entry }
import ./inlet { Inlet, Inlets }
import ./paddles { Paddles }
import ./post { Offer, Post, Refusal, Swap, first_letter_day }
import ./tank { Tank }
import ./vector { Vector }

const diary_size = 30

// Coming back after this long is a new visit.
const time_between_visits = 1h

// A plain wheel of water, which is safe for everyone but doesn't feed the hatchlings.
pub const first_inlets: Inlets = [
  Inlet { place: 60, aim: 45, flow: 4 },
  Inlet { place: 180, aim: 70, flow: 4 },
  Inlet { place: 300, aim: 70, flow: 4 },
]

// The diary has its newest entry first. `deeds` counts everything that the keeper has done in this
// browser, even to an earlier tank. `tank_number` tells a new tank from the last, in every window.
// `steps` counts how far this tank has run.
pub data Aquarium {
  tank: Tank,
  day: Size = 1,
  diary: List<Entry> = [],
  seen_at: Moment? = none,
  deeds: Size = 0,
  tank_number: Size = 1,
  post: Post = Post {},
  steps: Size = 0,
}

pub Aquarium is Json

// The first animals include one that's about to spawn and one that's mending, so that the first
// night already has something to show.
pub fn Aquarium.new() -> Aquarium {
  var tank = Tank(first_inlets)
  tank.add(Condition { length: 66, good_nights: 1 }, Vector { x: -0.5, y: -0.3 }, 0.7)
  tank.add(Condition { length: 57 }, Vector { x: 0.56, y: -0.12 }, 2.7)
  tank.add(Condition { length: 48, paddles: travel_worn() }, Vector { x: -0.08, y: 0.6 }, 4.9)
  tank.add(Condition { length: 24 }, Vector { x: 0.12, y: -0.24 }, 1.8)
  tank.add(Condition { length: 18 }, Vector { x: -0.08, y: 0.14 }, 5.6)
  Aquarium { tank }
}

fn travel_worn() -> Paddles {
  var worn = Paddles()
  for row in 0..3 {
    for seat in 2..5 { worn.tear(row, seat, seat - 1) }
  }

  worn
}

// Whether this window's copy lacks something that has happened in another's. What the keeper has
// done matters most, and mere drifting least.
pub fn Aquarium.is_behind(self, other: Aquarium) -> Bool {
  claim if @deeds != other.deeds { result == (@deeds < other.deeds) }

  @progress() < other.progress()
}

fn Aquarium.progress(self) -> (Int, Int, Int, Int) {
  (@deeds, @day, @tank.meals_and_knocks(), @steps)
}

pub fn Aquarium.advance(edit self, edit rng: Rng) {
  // A copy that has stood still can't replace one that has run on.
  claim (old self).is_behind(self) and not @is_behind(old self)

  @tank.advance(edit rng)
  @steps += 1
}

// The letter that's waiting for an answer.
pub fn Aquarium.offer(self) -> Offer? {
  claim (result is not none) == (@day >= 4 and @post.todays_reply is none)
  claim if result is some(offer) {
    offer.number == @post.answered and offer.tank_number == @tank_number
  }

  if @day < first_letter_day or @post.todays_reply is not none { return none }
  Offer { tank_number: @tank_number, number: @post.answered }
}

// Returns false if that letter is no longer waiting.
pub fn Aquarium.decline(edit self, offer: Offer) -> Bool {
  claim result == (old @offer() == offer)
  claim result or identical(self, old self)
  claim if result {
    identical(self, Aquarium {
      ..old self,
      post: Post {
        answered: old @post.answered + 1,
        swaps: old @post.swaps,
        todays_reply: :declined,
      },
    })
  }

  if @offer() != offer { return false }
  @post.answered += 1
  @post.todays_reply = :declined
  true
}

pub fn Aquarium.swap(edit self, offer: Offer, id: Size) -> Swap {
  // It goes ahead exactly when that letter is waiting and the jelly fits it.
  spec before = old self
  spec place = before.tank.jellies.find_where(jelly => jelly.id == id)
  claim succeeds
    == (before.offer() == offer
      and place is some(at)
      and offer.letter().is_fitted_by(before.tank.jellies[at].condition))
  claim if fails { identical(self, before) }

  // That jelly alone leaves, the letter's one comes, and the letter is used up.
  claim if succeeds and place is some(at) {
    @tank.is_exchanged_from(before.tank, at, offer.letter().newcomer())
      and result.left == id
      and result.came == @tank.jellies[@tank.jellies.size - 1].id
      and @post == Post {
        answered: before.post.answered + 1,
        swaps: before.post.swaps + 1,
        todays_reply: :accepted(result),
      }
  }

  claim identical(self, Aquarium { ..before, tank: @tank, post: @post })

  if @offer() != offer { fail Refusal.letter_gone }
  at = @tank.jellies.find_where(jelly => jelly.id == id) else fail Refusal.jelly_gone
  lacks = offer.letter().lacks(@tank.jellies[at].condition)
  if not lacks.is_empty() { fail Refusal.unfit(lacks) }
  made = Swap { left: id, came: @tank.exchange(at, offer.letter().newcomer()) }
  @post.answered += 1
  @post.swaps += 1
  @post.todays_reply = :accepted(made)
  made
}

pub fn Aquarium.pass_night(edit self) {
  claim identical(@tank, after_night(old @tank, :lights_out)) and @day == old @day + 1
  claim @has_written_up(old self)

  // A letter that's waiting stays, and one that was answered is followed by the next.
  claim @post == Post { ..old @post, todays_reply: none }

  @end_day(:lights_out)
}

fn Aquarium.end_day(edit self, night: Night) {
  evening = copy @tank
  @tank.pass_night(night)
  @diary.insert(0, Entry(@day, evening, @tank, @post.todays_swap()))
  @diary.truncate(diary_size)
  @post.todays_reply = none
  @day += 1
}

pub fn Aquarium.is_new_visit(self, now: Moment) -> Bool {
  @seen_at is some(then) and now - then >= time_between_visits
}

// Notes that the keeper is here, and returns true if a night has passed since they last were.
pub fn Aquarium.look_in(edit self, now: Moment) -> Bool {
  claim result == (old @seen_at is some(then) and now - then >= 1h)

  // However long the keeper stays away, only one night passes.
  claim @day == old @day + (if result { 1 } else { 0 })
  claim if result { identical(@tank, after_night(old @tank, :away)) }
  claim if result { @has_written_up(old self) } else { identical(@tank, old @tank) }
  claim result or identical(@diary, old @diary)
  claim @post == (if result { Post { ..old @post, todays_reply: none } } else { old @post })

  // Being away never sets a jelly back, whatever it had been fed.
  claim @tank.jellies.size >= old @tank.jellies.size
  claim every i, jelly in old @tank.jellies {
    @tank.jellies[i].id == jelly.id and @tank.jellies[i].condition.is_no_worse_than(jelly.condition)
  }

  // The night isn't passed a second time on the next look.
  claim @seen_at == now

  is_new_visit = @is_new_visit(now)
  if is_new_visit { @end_day(:away) }
  @seen_at = now
  is_new_visit
}

// The tank after one night, which a claim can speak of.
fn after_night(take tank: Tank, night: Night) -> Tank {
  tank.pass_night(night)
  tank
}

// The diary's newest entry is for the day that has ended, and accounts for all of its food and any
// swap. The 29 entries before it are kept.
spec fn Aquarium.has_written_up(self, evening: Aquarium) -> Bool {
  entry = @diary.first() else return false
  food = evening.tank.food
  entry.day == evening.day
    and entry.eaten == food.eaten
    and entry.eaten + entry.filtered == food.released
    and entry.swap
      == (if evening.post.todays_reply is some(:accepted(swap)) { some(swap) } else { none })
    and identical(@diary[1..], evening.diary[..min(evening.diary.size, 29)])
}
