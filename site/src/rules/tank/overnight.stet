// What a night does to the tank, and the order in which its jellies spawn.
part of tank

// The filter clears away the food that's left, the jellies grow and mend, and some of them spawn.
pub fn Tank.pass_night(edit self, night: Night) {
  // Nobody is lost in the night.
  claim @jellies.size >= old @jellies.size
  claim every i, jelly in old @jellies {
    @jellies[i].id == jelly.id and @jellies[i].condition.is_morning_after(jelly.condition, night)
  }

  // Each healthy parent in turn has a hatchling of its own species, while there's room.
  spec parents = (old self).parents_in_turn()
  claim @jellies.size == min(old @jellies.size + parents.size, capacity)
  claim every i in old @jellies.size..@jellies.size {
    @jellies[i].condition
      == Condition { species: parents[i - old @jellies.size].condition.species, length: 12 }
  }

  // Whatever their order, no place is left empty while a parent goes without.
  spec due = (old @jellies).count(jelly => jelly.condition.will_spawn())
  claim @jellies.size == min(old @jellies.size + due, capacity)

  // The morning has clear water and a whole ration, and the inlets are as the keeper left them.
  claim @food.released == 0 and not @food.is_hand_feeding_used and @inlets == old @inlets

  spawning = @spawners()
  @jellies = @jellies.map(jelly => jelly.after_night(night))
  @food = Food()
  @meals_departed = 0
  for born, parent in spawning {
    invariant @jellies.size == min(old @jellies.size + born, capacity)

    young = Condition { species: parent.condition.species, length: condition.hatching_length }
    @add(young, parent.center * 0.5, parent.heading)
  }
}

// Whether this jelly would get a hatchling if the night came now.
pub fn Tank.will_have_young(self, id: Size) -> Bool {
  spec parents = @parents_in_turn()
  claim result
    == parents[..min(parents.size, capacity - @jellies.size)].any(parent => parent.id == id)

  @spawners().any(parent => parent.id == id)
}

// The parents that would each get a hatchling if the night came now, in the order that they would.
fn Tank.spawners(self) -> List<Jelly> {
  claim identical(
    result,
    @parents_in_turn()[..min(@parents_in_turn().size, capacity - @jellies.size)],
  )

  due = @jellies.filter(jelly => jelly.condition.will_spawn())
  var queue = due.filter(jelly => @is_outnumbered(jelly.condition.species))
    + due.filter(jelly => not @is_outnumbered(jelly.condition.species))
  proof outnumbered_come_first(self)
  queue.truncate(capacity - @jellies.size)
  queue
}

fn Tank.is_outnumbered(self, species: Species) -> Bool {
  2 * @jellies.count(jelly => jelly.condition.species == species) < @jellies.size
}

// Everyone that's due to spawn. The species with fewer jellies comes first, and otherwise the
// roster's order decides. This is written apart from `spawners`, so that one slip can't change
// both.
spec fn Tank.parents_in_turn(self) -> [Jelly] {
  due = @jellies.filter(jelly => jelly.condition.will_spawn())
  if @head_count(:lobed) == @head_count(:gooseberry) { return due }
  lobed = due.filter(jelly => jelly.condition.species == :lobed)
  gooseberries = due.filter(jelly => jelly.condition.species == :gooseberry)
  if @head_count(:lobed) < @head_count(:gooseberry) {
    lobed + gooseberries
  } else {
    gooseberries + lobed
  }
}

spec fn Tank.head_count(self, species: Species) -> Int {
  @jellies.count(jelly => jelly.condition.species == species)
}

proof fn outnumbered_come_first(tank: Tank) {
  spec due = tank.jellies.filter(jelly => jelly.condition.will_spawn())
  claim identical(
    due.filter(jelly => tank.is_outnumbered(jelly.condition.species))
      + due.filter(jelly => not tank.is_outnumbered(jelly.condition.species)),
    tank.parents_in_turn(),
  )

  prove tank.head_count(:lobed) + tank.head_count(:gooseberry) == tank.jellies.size
  if tank.head_count(:lobed) == tank.head_count(:gooseberry) {
    filter_none(due, jelly => tank.is_outnumbered(jelly.condition.species))
    filter_all(due, jelly => not tank.is_outnumbered(jelly.condition.species))
  } else if tank.head_count(:lobed) < tank.head_count(:gooseberry) {
    filter_same(
      due,
      jelly => tank.is_outnumbered(jelly.condition.species),
      jelly => jelly.condition.species == :lobed,
    )
  } else {
    filter_same(
      due,
      jelly => tank.is_outnumbered(jelly.condition.species),
      jelly => jelly.condition.species == :gooseberry,
    )
  }
}

// The species with fewer jellies never loses a place to the other, however many places there are.
pub proof fn the_fewer_are_never_passed_over(tank: Tank, species: Species) {
  require 2 * tank.head_count(species) < tank.jellies.size

  spec due = tank.jellies.filter(jelly => jelly.condition.will_spawn())
  spec own = due.filter(jelly => jelly.condition.species == species)
  claim own.size <= tank.parents_in_turn().size
    and identical(tank.parents_in_turn()[..own.size], own)

  prove tank.head_count(:lobed) + tank.head_count(:gooseberry) == tank.jellies.size
}
