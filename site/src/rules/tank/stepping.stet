// One step of the tank, in which everything drifts and each jelly has its turn to eat.
part of tank

// The tank and its forecast take only this step, since another takes a jelly along another path. It
// has to be short, because drift.stet follows a body's slip only to first order.
pub const step_seconds = 0.1

// This goes up whenever a jelly eats or is knocked.
pub fn Tank.meals_and_knocks(self) -> Int { @food.eaten + @jellies.sum(jelly => jelly.knocks) }

// Runs the tank for one step.
pub fn Tank.advance(edit self, edit rng: Rng) {
  claim @food.released == old @food.released and @jellies.size == old @jellies.size
  claim @meals_departed == old @meals_departed and @inlets == old @inlets
  claim @food.is_hand_feeding_used == old @food.is_hand_feeding_used
  claim @meals_and_knocks() >= old @meals_and_knocks()

  // Each jelly moves by what's really around it, and `only_touch_matters` says how little that is.
  claim every i in 0..@jellies.size { @jellies[i].is_same_but_for_meals((old self).moved(i)) }

  spec before = self
  current = Current(@inlets)
  things = @things()
  @food.drift(current, step_seconds, edit rng)
  for i in 0..@jellies.size {
    invariant every done in 0..i { @jellies[done].is_same_but_for_meals(before.moved(done)) }

    invariant every waiting in i..@jellies.size {
      identical(@jellies[waiting], before.jellies[waiting])
    }

    invariant @food.eaten >= before.food.eaten
    invariant @jellies.sum(one => one.knocks) >= before.jellies.sum(one => one.knocks)

    proof things_are_true(before, i)
    edit jelly = @jellies[i]
    jelly.advance(current, things[..i] + things[i + 1..], step_seconds)
    offer_food(edit @food, edit jelly)
  }
}

spec fn Tank.moved(self, i: Int) -> Jelly {
  @jellies[i].advanced(Current(@inlets), @around(i), step_seconds)
}

fn offer_food(edit food: Food, edit jelly: Jelly) {
  // It eats one speck, exactly when it's hungry and there's one in its trap.
  spec trap = (old jelly).mouth()
  spec has_catch = (old food).floating.any(speck => speck.position.distance_to(trap.0) <= trap.1)
  spec eaten = if has_catch and not (old jelly).condition.is_full() { 1 } else { 0 }
  claim jelly.condition.meals == old jelly.condition.meals + eaten
  claim food.eaten == old food.eaten + eaten and food.filtered == old food.filtered

  if jelly.condition.is_full() { return }
  (mouth, reach) = jelly.mouth()
  if food.give_to(mouth, reach) { jelly.swallow() }
}

// Everything in the water, beginning with the jellies in their order.
fn Tank.things(self) -> List<Thing> {
  @jellies.map(jelly => jelly.as_thing())
    + @food.floating.map(speck => Thing { kind: :speck, center: speck.position })
}

// Every other jelly at its true size, and the middle of every speck. This is written apart from
// `things`, so that one slip can't change both.
spec fn Tank.around(self, i: Int) -> [Thing] {
  (@jellies[..i] + @jellies[i + 1..]).map(other => Thing {
    kind: :jelly,
    center: other.center,
    radius: other.condition.radius(),
  }) + @food.floating.map(speck => Thing { kind: :speck, center: speck.position, radius: 0.0 })
}

proof fn things_are_true(tank: Tank, i: Int) {
  require 0 <= i < tank.jellies.size

  spec handed = tank.things()[..i] + tank.things()[i + 1..]
  claim identical(handed, tank.around(i))
}
