// Tanks whose jellies have already eaten, for the tests of the rules and of the page.
import json
import ./aquarium { Aquarium, first_inlets }
import ./condition { Condition, Species }
import ./tank { Tank }
import ./vector { Vector }

// Releases enough pinches for each jelly to eat just so many specks. The rest go down the drain.
pub fn serve(edit aquarium: Aquarium, meals: [Int]) {
  saved = with_meals(json.encode(aquarium.tank), aquarium.tank, meals)
  eaten = meals.sum()
  released = 30 * max(1, eaten.ceil_div(30))
  ledger = "\"released\":{released},\"eaten\":{eaten},\"filtered\":{released - eaten}"
  aquarium.tank = json.decode<Tank>(saved.replace(`"released":0,"eaten":0,"filtered":0`, ledger))
}

// Edits a save of this tank, so that its first jellies have had these meals.
pub fn with_meals(take saved: Text, tank: Tank, meals: [Int]) -> Text {
  for i, count in meals {
    jelly = json.encode(tank.jellies[i])
    saved = saved.replace(jelly, jelly.replace(`"meals":0`, "\"meals\":{count}"))
  }

  saved
}

// A tank of just these jellies, each of which has had its meals today.
pub fn evening_of(conditions: [Condition]) -> Aquarium {
  var aquarium = Aquarium { tank: Tank(first_inlets), seen_at: Clock.now() }
  for i, condition in conditions { aquarium.tank.add(condition, Vector {}, 0.5 * F64(i)) }
  serve(edit aquarium, conditions.map(condition => Int(condition.meals)))
  aquarium
}

// A whole adult that's full, with one thriving night behind it, or else one that has eaten nothing.
pub fn adult(species: Species, is_due: Bool) -> Condition {
  (length, meals) = if species == :lobed { (36, 10) } else { (21, 6) }
  if is_due {
    Condition { species, length, meals, good_nights: 1 }
  } else {
    Condition { species, length }
  }
}

// So many adults of one species and then so many of the other. `due` has the parents' places.
pub fn two_species(first: Species, counts: (Size, Size), due: [Int]) -> Aquarium {
  second: Species = if first == :lobed { :gooseberry } else { :lobed }
  evening_of(
    List.filled_by(
      counts.0 + counts.1,
      i => adult(if i < counts.0 { first } else { second }, due.has(i)),
    )
  )
}
