// Jellies coming to the tank, and leaving it.
part of tank

// Adds a jelly with an empty stomach, if there's room.
pub fn Tank.add(edit self, condition: Condition, near: Vector, heading: F64) {
  if not @has_room() { return }
  @jellies.push(Jelly(@next_id, Condition { ..condition, meals: 0 }, near, heading))
  @next_id += 1
}

// What it ate today still counts as eaten.
fn Tank.take_out(edit self, at: Int) { @meals_departed += @jellies.remove(at).condition.meals }

// Sends a jelly to another aquarium. Only a full tank can spare one, so it's never left empty.
pub fn Tank.rehome(edit self, id: Size) -> Bool {
  claim @jellies.size == (if result { capacity - 1 } else { old @jellies.size })

  // Only the one that's named goes, and a refusal changes nothing.
  claim result == (old @jellies.size == capacity and (old @jellies).any(jelly => jelly.id == id))
  claim identical(
    @jellies.filter(jelly => jelly.id != id),
    (old @jellies).filter(jelly => jelly.id != id),
  )
  claim result or identical(self, old self)

  // The water is left as it was, and the name isn't handed out again.
  claim @inlets == old @inlets and identical(@food, old @food) and @next_id == old @next_id

  if @has_room() { return false }
  at = @jellies.find_where(jelly => jelly.id == id) else return false
  @take_out(at)
  true
}

// Puts a newcomer in the middle in place of the jelly at this position, and returns its id.
pub fn Tank.exchange(edit self, at: Int, newcomer: Condition) -> Size {
  require 0 <= at < @jellies.size
  claim @is_exchanged_from(old self, at, newcomer) and result == @jellies[@jellies.size - 1].id

  id = @next_id
  @take_out(at)
  @add(newcomer, Vector {}, 0.0)
  id
}

// That jelly alone has left. One has come, hungry, to the middle of the tank and the end of the
// roster, with the next name. The water is left as it was.
pub spec fn Tank.is_exchanged_from(self, before: Tank, at: Int, newcomer: Condition) -> Bool {
  last = @jellies.last() else return false
  @jellies.size == before.jellies.size
    and identical(@jellies[..@jellies.size - 1], before.jellies[..at] + before.jellies[at + 1..])
    and last.condition == Condition { ..newcomer, meals: 0 }
    and last.center == Vector {}
    and last.id == before.next_id
    and @next_id == before.next_id + 1
    and @inlets == before.inlets
    and identical(@food, before.food)
}
