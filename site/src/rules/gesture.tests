// The values that are set by these cues in turn, on a slider that starts at 4.
fn values_set(cues: [Cue]) -> List<Int> {
  var gesture = Gesture.idle, values = List<Int>()
  for cue in cues {
    (next, wanted) = gesture.after(cue, values.last() else 4)
    gesture = next
    if wanted is some(value) { values.push(value) }
  }

  values
}

const landing: List<Cue> = [:finger_down(Vector {}), :touch_started, :input(7)]

test "the mouse and the keys set each value at once" {
  expect values_set([:mouse_down, :input(7), :input(8), :lifted]) == [7, 8]
  expect values_set([:ended, :input(5)]) == [5]
}

test "a finger's value waits until it lifts, or has gone 20 pixels and mostly sideways" {
  expect values_set(landing) == [] and values_set(landing + [:lifted, :ended]) == [7]
  expect values_set(landing + [:moved(Vector { x: 19.0 }), :input(8)]) == []
  expect values_set(landing + [:moved(Vector { x: 20.0, y: 21.0 }), :input(8)]) == []
  expect values_set(landing + [:moved(Vector { x: -20.0, y: 20.0 }), :input(6)]) == [7, 6]
}

test "a scroll sets nothing, and a slide that's taken over goes back to where it began" {
  expect values_set(landing + [:taken_over, :input(8), :ended]) == []
  expect values_set([:touch_started, :input(7), :lifted, :ended]) == []
  expect values_set(landing + [:moved(Vector { x: 30.0 }), :input(9), :taken_over]) == [7, 9, 4]
}
