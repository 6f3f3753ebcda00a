// Releasing food, from an inlet or by hand.
part of tank

pub fn Tank.feed(edit self, inlet: InletIndex, edit rng: Rng) {
  claim @inlets == old @inlets and identical(@jellies, old @jellies)
  claim @food.is_hand_feeding_used == old @food.is_hand_feeding_used

  // There's no ninth pinch, however the eight were given.
  claim @food.released == old @food.released + (if old @food.released <= 7 * 30 { 30 } else { 0 })

  @food.release(@inlets[inlet], edit rng)
}

// Why a jelly can't be fed by hand.
pub type Hindrance = used_today | full | no_pinch

pub fn Tank.hindrance_to_feeding(self, jelly: Jelly) -> Hindrance? {
  // The reason that's given is true, and there's none only if none applies.
  claim match result {
    some(:used_today) => @food.is_hand_feeding_used
    some(:full) => jelly.condition.is_full()
    some(:no_pinch) => @food.released > 7 * 30
    none => @may_feed_by_hand(jelly)
  }

  if @food.is_hand_feeding_used { return :used_today }
  if jelly.condition.is_full() { return :full }
  if @food.pinches_left() == 0 { :no_pinch } else { none }
}

// Leaves a pinch at the edge of a jelly's circle, straight ahead of its mouth. Returns false if
// that's hindered, or the jelly has gone.
pub fn Tank.feed_by_hand(edit self, id: Size, edit rng: Rng) -> Bool {
  spec before = old self
  claim result
    == (before.jellies.first_where(jelly => jelly.id == id) is some(fed)
      and before.may_feed_by_hand(fed))
  claim result or identical(self, before)

  // It spends one pinch and the day's feeding by hand, and the new specks are at rest.
  claim if result {
    @food.is_hand_feeding_used
      and @food.released == before.food.released + 30
      and @food.floating.size == before.food.floating.size + 30
      and identical(@food.floating[..before.food.floating.size], before.food.floating)
      and @food.floating[before.food.floating.size..].all(speck => speck.velocity == Vector {})
  }

  // It moves no jelly and changes no inlet, and nothing is eaten or filtered yet.
  claim identical(self, Tank { ..before, food: @food })
  claim @food.eaten == before.food.eaten and @food.filtered == before.food.filtered

  jelly = @jellies.first_where(jelly => jelly.id == id) else return false
  if @hindrance_to_feeding(jelly) is not none { return false }
  @food.release_by_hand(jelly.center + Vector.toward(jelly.heading) * jelly.radius(), edit rng)
  true
}

// Today's isn't used, the jelly isn't full, and one of the eight pinches of thirty is left.
spec fn Tank.may_feed_by_hand(self, jelly: Jelly) -> Bool {
  not @food.is_hand_feeding_used and not jelly.condition.is_full() and @food.released <= 7 * 30
}
