// Inlets, jellies and tanks for the tests of the rules and of the page.
import json
import ./aquarium { Aquarium, first_inlets }
import ./condition { Condition, Length, Species }
import ./inlet { Aim, Flow, Inlet, Inlets }
import ./tank { Tank }
import ./vector { Vector }

pub type Degrees = Int where 0 <= it < 360

// Three inlets that turn the water clockwise, unless the last is aimed across it.
pub fn wheel(flow: Flow, last_aim: Aim = 70) -> Inlets {
  [
    Inlet { place: 60, aim: 70, flow },
    Inlet { place: 180, aim: 70, flow },
    Inlet { place: 300, aim: last_aim, flow },
  ]
}

pub fn gooseberry(length: Length) -> Condition { Condition { species: :gooseberry, length } }

pub fn lengths(tank: Tank) -> List<Int> { tank.jellies.map(jelly => Int(jelly.condition.length)) }

// Releases enough pinches for each jelly to eat just so many specks. The rest go down the drain.
pub fn serve(edit aquarium: Aquarium, meals: [Int]) {
  saved = with_meals(json.encode(aquarium.tank), aquarium.tank, meals)
  eaten = meals.sum()
  released = 30 * max(1, eaten.ceil_div(30))
  ledger = "\"released\":{released},\"eaten\":{eaten},\"filtered\":{released - eaten}"
  aquarium.tank = json.decode<Tank>(saved.replace(`"released":0,"eaten":0,"filtered":0`, ledger))
}

// Edits a save of this tank, so that its first jellies have had these meals.
pub fn with_meals(take saved: Text, tank: Tank, meals: [Int]) -> Text {
  for i, count in meals {
    jelly = json.encode(tank.jellies[i])
    saved = saved.replace(jelly, jelly.replace(`"meals":0`, "\"meals\":{count}"))
  }

  saved
}

// A tank of just these jellies, each of which has had its meals today.
pub fn evening_of(conditions: [Condition]) -> Aquarium {
  var aquarium = Aquarium { tank: Tank(first_inlets), seen_at: Clock.now() }
  for i, condition in conditions { aquarium.tank.add(condition, Vector {}, 0.5 * F64(i)) }
  serve(edit aquarium, conditions.map(condition => Int(condition.meals)))
  aquarium
}

// A whole adult that's full, with one thriving night behind it, or else one that has eaten nothing.
pub fn adult(species: Species, is_due: Bool) -> Condition {
  (length, meals) = if species == :lobed { (36, 10) } else { (21, 6) }
  if is_due {
    Condition { species, length, meals, good_nights: 1 }
  } else {
    Condition { species, length }
  }
}

// So many adults of one species and then so many of the other. `due` has the parents' places.
pub fn two_species(first: Species, counts: (Size, Size), due: [Int]) -> Aquarium {
  second: Species = if first == :lobed { :gooseberry } else { :lobed }
  evening_of(
    List.filled_by(
      counts.0 + counts.1,
      i => adult(if i < counts.0 { first } else { second }, due.has(i)),
    )
  )
}

// Twelve lobed jellies.
pub fn full_aquarium() -> Aquarium {
  others: List<Length> = [72, 12, 60, 39, 30, 54, 45]
  first_five_and(others.map(length => Condition { length }))
}

// Twelve jellies, of which the last four are gooseberries.
pub fn mixed_aquarium() -> Aquarium {
  lobed = [Condition { length: 72 }, Condition { length: 12 }, Condition { length: 30 }]
  first_five_and(lobed[..] + [gooseberry(12), gooseberry(18), gooseberry(24), gooseberry(30)])
}

fn first_five_and(others: [Condition]) -> Aquarium {
  var aquarium = Aquarium()
  for i, condition in others {
    turn = F64(i)
    aquarium.tank.add(condition, Vector.toward(turn * 0.9) * 0.7, turn * 2.0)
  }

  aquarium
}
