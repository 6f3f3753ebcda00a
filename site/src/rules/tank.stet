// The tank: its inlets, its jellies and the day's food. What can happen to it is in the parts under
// tank/, which each have one subject, with its specs and proofs.
import json { Json }
import random { Rng }
import ./condition { Condition, Night, Species }
import ./current { Current }
import ./food { Food }
import ./inlet { Inlet, InletIndex, Inlets }
import ./jelly { Jelly }
import ./senses { Thing }
import ./vector { Vector }

part tank/residents, tank/feeding, tank/stepping, tank/overnight, tank/picture

pub const capacity = 12

// `meals_departed` is what had been eaten today by the jellies that were then rehomed or swapped.
pub type Tank {
  pub inlets: Inlets,
  pub readonly jellies: List<Jelly> = [],
  pub readonly food: Food = Food(),
  next_id: Size = 0,
  meals_departed: Int = 0,
}
  // Each speck that's counted as eaten is inside one jelly, or left inside one today.
  claim @food.eaten == @jellies.sum(jelly => jelly.condition.meals) + @meals_departed
  claim @jellies.size <= capacity

// Saves keep the name that this count had before there were swaps.
pub Tank is Json { meals_departed as "meals_rehomed" }

pub fn Tank.new(inlets: Inlets) -> Tank { Tank { inlets } }

// A copy to try the inlets on, as if nothing had been fed today.
pub fn Tank.for_trial(self) -> Tank {
  Tank { inlets: @inlets, jellies: @jellies.map(jelly => jelly.for_trial()), next_id: @next_id }
}

pub fn Tank.has_room(self) -> Bool { @jellies.size < capacity }
