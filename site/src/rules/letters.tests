import ./condition { Length }
import ./samples { gooseberry }

fn lobed(length: Length) -> Condition { Condition { length } }

fn torn(take jelly: Condition) -> Condition {
  jelly.paddles.tear(3, 3, 1)
  jelly
}

test "the first letter wants a whole lobed jelly of 60 mm or more" {
  letter = Letter.all[0]
  expect letter.lacks(lobed(60)) == [] and letter.lacks(lobed(59)) == [:length(60)]
  expect letter.lacks(torn(lobed(72))) == [:wholeness]
  expect letter.lacks(torn(lobed(48))) == [:length(60), :wholeness]
}

test "the second wants a lobed hatchling of 24 mm or more" {
  letter = Letter.all[1]
  expect letter.lacks(lobed(24)) == [] and letter.lacks(lobed(35)) == []
  expect letter.lacks(lobed(23)) == [:length(24)] and letter.lacks(lobed(36)) == [:youth]
  expect letter.lacks(gooseberry(24)).first() == :species(:lobed)
}

test "the third wants a 30 mm gooseberry, wherever it hatched" {
  letter = Letter.all[2]
  expect letter.lacks(Condition { ..gooseberry(30), came_by_swap: each(true, false) }) == []
  expect letter.lacks(gooseberry(29)) == [:length(30)]
  expect letter.lacks(lobed(30)) == [:species(:gooseberry)]
}

test "the fourth wants a gooseberry that hatched here, and one that was sent never becomes that" {
  letter = Letter.all[3]
  expect letter.lacks(gooseberry(12)) == [] and letter.lacks(lobed(12)) == [:species(:gooseberry)]
  var sent = Letter.all[0].newcomer()
  for _ in 0..2 {
    sent = Condition { ..sent, meals: 6 }.after_night(:lights_out).after_night(:away)
  }

  expect sent.length == 30 and letter.lacks(sent) == [:home_hatching]
}

test "each letter sends what it says" {
  sent = Letter.all.map(letter => letter.newcomer())
  expect sent.map(jelly => (jelly.kind(), Int(jelly.length), jelly.paddles.torn_count()))
    == [(:gooseberry, 24, 0), (:gooseberry, 18, 0), (:hatchling, 18, 0), (:adult, 48, 16)]
  expect sent[3].paddles.nights_to_mend() == 4
}
