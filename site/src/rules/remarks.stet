// What the page says about one jelly.
import ./condition { Condition }
import ./letters { Need }
import ./names { name_of }
import ./paddles { Stroke, paddle_count }
import ./post { Refusal }
import ./tank { Hindrance }

pub table doing(stroke: Stroke) -> Str {
  :ahead  => "Swimming ahead"
  :left   => "Turning left"
  :right  => "Turning right"
  :halted => "Limp after a knock"
}

pub fn on_paddles(condition: Condition) -> Text {
  torn = condition.paddles.torn_count()
  if torn == 0 { return "All {paddle_count} paddles intact" }
  nights = condition.paddles.nights_to_mend().with_noun("night", "nights")
  "{torn} of {paddle_count} paddles torn, {nights} to mend"
}

// What will happen to it tonight, or what it still needs.
pub fn on_tonight(condition: Condition, will_have_young: Bool) -> Text {
  // It says that food will make a jelly thrive only if it would.
  spec fed = Condition { ..condition, meals: 10 }
  claim if result.ends_with("to thrive.") { fed.is_thriving() and not condition.is_thriving() }

  // It warns of each setback exactly when that's coming.
  claim result.ends_with("too torn to grow tonight.") == (condition.paddles.torn_count() > 6)
  claim result.starts_with("Will shrink")
    == (condition.after_night(:lights_out).length < condition.length)

  growth = condition.after_night(:lights_out).length - condition.length
  wanted = (condition.kind().appetite - condition.meals).with_noun("more speck", "more specks")
  is_too_torn = condition.is_too_torn()
  match condition.outlook() {
    :starving if growth < 0 and is_too_torn =>
      "Will shrink unless it eats, and is too torn to grow tonight."
    :starving if growth < 0 => "Will shrink tonight unless it eats."
    :starving | :peckish if is_too_torn => "It's too torn to grow tonight."
    :starving | :peckish => "Needs {wanted} to thrive."
    :too_torn => "Fed, but too torn to grow tonight."
    :thriving => on_thriving(growth, condition.will_spawn(), will_have_young)
  }
}

table on_thriving(growth: Int, is_due: Bool, will_have_young: Bool) -> Text {
  0 | false | _     => "Fully grown, and thriving."
  0 | true  | true  => "Fully grown, and ready to spawn."
  0 | true  | false => "Fully grown, but there's no room for its young."
  _ | false | _     => "Will grow {growth} mm tonight."
  _ | true  | true  => "Will grow {growth} mm tonight, and is ready to spawn."
  _ | true  | false => "Will grow {growth} mm tonight, but there's no room for its young."
}

pub table on_hindrance(hindrance: Hindrance) -> Str {
  :used_today => "Today's feeding by hand is used."
  :full       => "It's full, so it can't be fed by hand."
  :no_pinch   => "No pinch is left to feed it by hand."
}

// What a jelly lacks for the waiting letter. If it's the wrong species, nothing else matters.
pub fn on_lacks(lacks: [Need]) -> Text {
  told = if lacks.first() is some(:species(_)) { lacks[..1] } else { lacks }
  "The letter wants {told.map(need_words).join(", and ")}."
}

fn need_words(need: Need) -> Text {
  match need {
    :species(:lobed) => "a lobed jelly"
    :species(:gooseberry) => "a gooseberry"
    :length(least) => "{least} mm or more"
    :youth => "a hatchling"
    :home_hatching => "one that hatched here"
    :wholeness => "no torn paddle"
  }
}

pub fn on_refusal(refusal: Refusal, id: Size) -> Text {
  match refusal {
    :letter_gone => "That letter is no longer waiting."
    :jelly_gone => "{name_of(id)} is no longer in the tank."
    :unfit(lacks) => "{name_of(id)} no longer fits. {on_lacks(lacks)}"
  }
}
