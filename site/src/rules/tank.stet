// The whole aquarium: its inlets, its jellies and the day's food.
import json { Json }
import random { Rng }
import ./condition { Condition, Night, Species }
import ./current { Current }
import ./food { Food }
import ./inlet { Inlet, InletIndex, Inlets }
import ./jelly { Jelly }
import ./senses { Thing }
import ./vector { Vector }

pub const capacity = 12

// The tank and its forecast take only this step, since another takes a jelly along another path. It
// has to be short, because drift.stet follows a body's slip only to first order.
pub const step_seconds = 0.1

// Why a jelly can't be fed by hand.
pub type Hindrance = used_today | full | no_pinch

// `meals_departed` is what had been eaten today by the jellies that were then rehomed or swapped.
pub type Tank {
  pub inlets: Inlets,
  pub readonly jellies: List<Jelly> = [],
  pub readonly food: Food = Food(),
  next_id: Size = 0,
  meals_departed: Int = 0,
}
  // Each speck that's counted as eaten is inside one jelly, or left inside one today.
  claim @food.eaten == @jellies.sum(jelly => jelly.condition.meals) + @meals_departed
  claim @jellies.size <= capacity

// Saves keep the name that this count had before there were swaps.
pub Tank is Json { meals_departed as "meals_rehomed" }

pub fn Tank.new(inlets: Inlets) -> Tank { Tank { inlets } }

// A copy to try the inlets on, as if nothing had been fed today.
pub fn Tank.for_trial(self) -> Tank {
  Tank { inlets: @inlets, jellies: @jellies.map(jelly => jelly.for_trial()), next_id: @next_id }
}

pub fn Tank.has_room(self) -> Bool { @jellies.size < capacity }

// This goes up whenever a jelly eats or is knocked.
pub fn Tank.meals_and_knocks(self) -> Int { @food.eaten + @jellies.sum(jelly => jelly.knocks) }

// The nearest jelly that's at a point, or close enough for a finger to have meant it.
pub fn Tank.jelly_near(self, point: Vector) -> read Jelly? {
  nearest = try @jellies.min_by(jelly => jelly.center.distance_to(point) - jelly.radius())
  if nearest.center.distance_to(point) <= nearest.radius() + 0.05 { nearest } else { none }
}

// Adds a jelly with an empty stomach, if there's room.
pub fn Tank.add(edit self, condition: Condition, near: Vector, heading: F64) {
  if not @has_room() { return }
  @jellies.push(Jelly(@next_id, Condition { ..condition, meals: 0 }, near, heading))
  @next_id += 1
}

// What it ate today still counts as eaten.
fn Tank.take_out(edit self, at: Int) { @meals_departed += @jellies.remove(at).condition.meals }

// Sends a jelly to another aquarium. Only a full tank can spare one, so it's never left empty.
pub fn Tank.rehome(edit self, id: Size) -> Bool {
  claim @jellies.size == (if result { capacity - 1 } else { old @jellies.size })

  // Only the one that's named goes, and a refusal changes nothing.
  claim result == (old @jellies.size == capacity and (old @jellies).any(jelly => jelly.id == id))
  claim identical(
    @jellies.filter(jelly => jelly.id != id),
    (old @jellies).filter(jelly => jelly.id != id),
  )
  claim result or identical(self, old self)

  // The water is left as it was, and the name isn't handed out again.
  claim @inlets == old @inlets and identical(@food, old @food) and @next_id == old @next_id

  if @has_room() { return false }
  at = @jellies.find_where(jelly => jelly.id == id) else return false
  @take_out(at)
  true
}

// Puts a newcomer in the middle in place of the jelly at this position, and returns its id.
pub fn Tank.exchange(edit self, at: Int, newcomer: Condition) -> Size {
  require 0 <= at < @jellies.size
  claim @is_exchanged_from(old self, at, newcomer) and result == @jellies[@jellies.size - 1].id

  id = @next_id
  @take_out(at)
  @add(newcomer, Vector {}, 0.0)
  id
}

// That jelly alone has left. One has come, hungry, to the middle of the tank and the end of the
// roster, with the next name. The water is left as it was.
pub spec fn Tank.is_exchanged_from(self, before: Tank, at: Int, newcomer: Condition) -> Bool {
  last = @jellies.last() else return false
  @jellies.size == before.jellies.size
    and identical(@jellies[..@jellies.size - 1], before.jellies[..at] + before.jellies[at + 1..])
    and last.condition == Condition { ..newcomer, meals: 0 }
    and last.center == Vector {}
    and last.id == before.next_id
    and @next_id == before.next_id + 1
    and @inlets == before.inlets
    and identical(@food, before.food)
}

pub fn Tank.feed(edit self, inlet: InletIndex, edit rng: Rng) {
  claim @inlets == old @inlets and identical(@jellies, old @jellies)
  claim @food.is_hand_feeding_used == old @food.is_hand_feeding_used

  // There's no ninth pinch, however the eight were given.
  claim @food.released == old @food.released + (if old @food.released <= 7 * 30 { 30 } else { 0 })

  @food.release(@inlets[inlet], edit rng)
}

pub fn Tank.hindrance_to_feeding(self, jelly: Jelly) -> Hindrance? {
  // The reason that's given is true, and there's none only if none applies.
  claim match result {
    some(:used_today) => @food.is_hand_feeding_used
    some(:full) => jelly.condition.is_full()
    some(:no_pinch) => @food.released > 7 * 30
    none => @may_feed_by_hand(jelly)
  }

  if @food.is_hand_feeding_used { return :used_today }
  if jelly.condition.is_full() { return :full }
  if @food.pinches_left() == 0 { :no_pinch } else { none }
}

// Leaves a pinch at the edge of a jelly's circle, straight ahead of its mouth. Returns false if
// that's hindered, or the jelly has gone.
pub fn Tank.feed_by_hand(edit self, id: Size, edit rng: Rng) -> Bool {
  spec before = old self
  claim result
    == (before.jellies.first_where(jelly => jelly.id == id) is some(fed)
      and before.may_feed_by_hand(fed))
  claim result or identical(self, before)

  // It spends one pinch and the day's feeding by hand, and the new specks are at rest.
  claim if result {
    @food.is_hand_feeding_used
      and @food.released == before.food.released + 30
      and @food.floating.size == before.food.floating.size + 30
      and identical(@food.floating[..before.food.floating.size], before.food.floating)
      and @food.floating[before.food.floating.size..].all(speck => speck.velocity == Vector {})
  }

  // It moves no jelly and changes no inlet, and nothing is eaten or filtered yet.
  claim identical(self, Tank { ..before, food: @food })
  claim @food.eaten == before.food.eaten and @food.filtered == before.food.filtered

  jelly = @jellies.first_where(jelly => jelly.id == id) else return false
  if @hindrance_to_feeding(jelly) is not none { return false }
  @food.release_by_hand(jelly.center + Vector.toward(jelly.heading) * jelly.radius(), edit rng)
  true
}

// Runs the tank for one step.
pub fn Tank.advance(edit self, edit rng: Rng) {
  claim @food.released == old @food.released and @jellies.size == old @jellies.size
  claim @meals_departed == old @meals_departed and @inlets == old @inlets
  claim @food.is_hand_feeding_used == old @food.is_hand_feeding_used
  claim @meals_and_knocks() >= old @meals_and_knocks()

  // Each jelly moves by what's really around it, and `only_touch_matters` says how little that is.
  claim every i in 0..@jellies.size { @jellies[i].is_same_but_for_meals((old self).moved(i)) }

  spec before = self
  current = Current(@inlets)
  things = @things()
  @food.drift(current, step_seconds, edit rng)
  for i in 0..@jellies.size {
    invariant every done in 0..i { @jellies[done].is_same_but_for_meals(before.moved(done)) }

    invariant every waiting in i..@jellies.size {
      identical(@jellies[waiting], before.jellies[waiting])
    }

    invariant @food.eaten >= before.food.eaten
    invariant @jellies.sum(one => one.knocks) >= before.jellies.sum(one => one.knocks)

    proof things_are_true(before, i)
    edit jelly = @jellies[i]
    jelly.advance(current, things[..i] + things[i + 1..], step_seconds)
    offer_food(edit @food, edit jelly)
  }
}

// The tank a share of the way through its next step, which is drawn so that it moves smoothly.
pub fn Tank.partway(self, share: F64) -> Tank {
  // Things only move. Nothing is shown eaten or torn before it is.
  claim result.jellies.size == @jellies.size and result.food.floating.size == @food.floating.size
  claim every i, jelly in @jellies {
    result.jellies[i].condition == jelly.condition and result.jellies[i].stroke == jelly.stroke
  }

  if share == 0.0 { return self }
  (current, things) = (Current(@inlets), @things())
  var jellies = @jellies
  for i, jelly in @jellies {
    next = jelly.advanced(current, things[..i] + things[i + 1..], step_seconds)
    jellies[i] = jelly.partway_to(next, share)
  }

  Tank { ..self, jellies, food: @food.partway(current, step_seconds, share) }
}

fn offer_food(edit food: Food, edit jelly: Jelly) {
  // It eats one speck, exactly when it's hungry and there's one in its trap.
  spec trap = (old jelly).mouth()
  spec has_catch = (old food).floating.any(speck => speck.position.distance_to(trap.0) <= trap.1)
  spec eaten = if has_catch and not (old jelly).condition.is_full() { 1 } else { 0 }
  claim jelly.condition.meals == old jelly.condition.meals + eaten
  claim food.eaten == old food.eaten + eaten and food.filtered == old food.filtered

  if jelly.condition.is_full() { return }
  (mouth, reach) = jelly.mouth()
  if food.give_to(mouth, reach) { jelly.swallow() }
}

// Everything in the water, beginning with the jellies in their order.
fn Tank.things(self) -> List<Thing> {
  @jellies.map(jelly => jelly.as_thing())
    + @food.floating.map(speck => Thing { kind: :speck, center: speck.position })
}

// Whether this jelly would get a hatchling if the night came now.
pub fn Tank.will_have_young(self, id: Size) -> Bool {
  spec parents = @parents_in_turn()
  claim result
    == parents[..min(parents.size, capacity - @jellies.size)].any(parent => parent.id == id)

  @spawners().any(parent => parent.id == id)
}

// The parents that would each get a hatchling if the night came now, in the order that they would.
fn Tank.spawners(self) -> List<Jelly> {
  claim identical(
    result,
    @parents_in_turn()[..min(@parents_in_turn().size, capacity - @jellies.size)],
  )

  due = @jellies.filter(jelly => jelly.condition.will_spawn())
  var queue = due.filter(jelly => @is_outnumbered(jelly.condition.species))
    + due.filter(jelly => not @is_outnumbered(jelly.condition.species))
  proof outnumbered_come_first(self)
  queue.truncate(capacity - @jellies.size)
  queue
}

fn Tank.is_outnumbered(self, species: Species) -> Bool {
  2 * @jellies.count(jelly => jelly.condition.species == species) < @jellies.size
}

// The filter clears away the food that's left, the jellies grow and mend, and some of them spawn.
pub fn Tank.pass_night(edit self, night: Night) {
  // Nobody is lost in the night.
  claim @jellies.size >= old @jellies.size
  claim every i, jelly in old @jellies {
    @jellies[i].id == jelly.id and @jellies[i].condition.is_morning_after(jelly.condition, night)
  }

  // Each healthy parent in turn has a hatchling of its own species, while there's room.
  spec parents = (old self).parents_in_turn()
  claim @jellies.size == min(old @jellies.size + parents.size, capacity)
  claim every i in old @jellies.size..@jellies.size {
    @jellies[i].condition
      == Condition { species: parents[i - old @jellies.size].condition.species, length: 12 }
  }

  // Whatever their order, no place is left empty while a parent goes without.
  spec due = (old @jellies).count(jelly => jelly.condition.will_spawn())
  claim @jellies.size == min(old @jellies.size + due, capacity)

  // The morning has clear water and a whole ration, and the inlets are as the keeper left them.
  claim @food.released == 0 and not @food.is_hand_feeding_used and @inlets == old @inlets

  spawning = @spawners()
  @jellies = @jellies.map(jelly => jelly.after_night(night))
  @food = Food()
  @meals_departed = 0
  for born, parent in spawning {
    invariant @jellies.size == min(old @jellies.size + born, capacity)

    young = Condition { species: parent.condition.species, length: condition.hatching_length }
    @add(young, parent.center * 0.5, parent.heading)
  }
}

// Today's isn't used, the jelly isn't full, and one of the eight pinches of thirty is left.
spec fn Tank.may_feed_by_hand(self, jelly: Jelly) -> Bool {
  not @food.is_hand_feeding_used and not jelly.condition.is_full() and @food.released <= 7 * 30
}

// Everyone that's due to spawn. The species with fewer jellies comes first, and otherwise the
// roster's order decides. This is written apart from `spawners`, so that one slip can't change
// both.
spec fn Tank.parents_in_turn(self) -> [Jelly] {
  due = @jellies.filter(jelly => jelly.condition.will_spawn())
  if @head_count(:lobed) == @head_count(:gooseberry) { return due }
  lobed = due.filter(jelly => jelly.condition.species == :lobed)
  gooseberries = due.filter(jelly => jelly.condition.species == :gooseberry)
  if @head_count(:lobed) < @head_count(:gooseberry) {
    lobed + gooseberries
  } else {
    gooseberries + lobed
  }
}

spec fn Tank.head_count(self, species: Species) -> Int {
  @jellies.count(jelly => jelly.condition.species == species)
}

spec fn Tank.moved(self, i: Int) -> Jelly {
  @jellies[i].advanced(Current(@inlets), @around(i), step_seconds)
}

// Every other jelly at its true size, and the middle of every speck. This is written apart from
// `things`, so that one slip can't change both.
spec fn Tank.around(self, i: Int) -> [Thing] {
  (@jellies[..i] + @jellies[i + 1..]).map(other => Thing {
    kind: :jelly,
    center: other.center,
    radius: other.condition.radius(),
  }) + @food.floating.map(speck => Thing { kind: :speck, center: speck.position, radius: 0.0 })
}

proof fn things_are_true(tank: Tank, i: Int) {
  require 0 <= i < tank.jellies.size

  spec handed = tank.things()[..i] + tank.things()[i + 1..]
  claim identical(handed, tank.around(i))
}

proof fn outnumbered_come_first(tank: Tank) {
  spec due = tank.jellies.filter(jelly => jelly.condition.will_spawn())
  claim identical(
    due.filter(jelly => tank.is_outnumbered(jelly.condition.species))
      + due.filter(jelly => not tank.is_outnumbered(jelly.condition.species)),
    tank.parents_in_turn(),
  )

  prove tank.head_count(:lobed) + tank.head_count(:gooseberry) == tank.jellies.size
  if tank.head_count(:lobed) == tank.head_count(:gooseberry) {
    filter_none(due, jelly => tank.is_outnumbered(jelly.condition.species))
    filter_all(due, jelly => not tank.is_outnumbered(jelly.condition.species))
  } else if tank.head_count(:lobed) < tank.head_count(:gooseberry) {
    filter_same(
      due,
      jelly => tank.is_outnumbered(jelly.condition.species),
      jelly => jelly.condition.species == :lobed,
    )
  } else {
    filter_same(
      due,
      jelly => tank.is_outnumbered(jelly.condition.species),
      jelly => jelly.condition.species == :gooseberry,
    )
  }
}

// The species with fewer jellies never loses a place to the other, however many places there are.
pub proof fn the_fewer_are_never_passed_over(tank: Tank, species: Species) {
  require 2 * tank.head_count(species) < tank.jellies.size

  spec due = tank.jellies.filter(jelly => jelly.condition.will_spawn())
  spec own = due.filter(jelly => jelly.condition.species == species)
  claim own.size <= tank.parents_in_turn().size
    and identical(tank.parents_in_turn()[..own.size], own)

  prove tank.head_count(:lobed) + tank.head_count(:gooseberry) == tank.jellies.size
}
