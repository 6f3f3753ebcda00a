// What the canvas needs to draw the tank, and to tell which jelly was clicked.
part of tank

// The tank a share of the way through its next step, which is drawn so that it moves smoothly.
pub fn Tank.partway(self, share: F64) -> Tank {
  // Things only move. Nothing is shown eaten or torn before it is.
  claim result.jellies.size == @jellies.size and result.food.floating.size == @food.floating.size
  claim every i, jelly in @jellies {
    result.jellies[i].condition == jelly.condition and result.jellies[i].stroke == jelly.stroke
  }

  if share == 0.0 { return self }
  (current, things) = (Current(@inlets), @things())
  var jellies = @jellies
  for i, jelly in @jellies {
    next = jelly.advanced(current, things[..i] + things[i + 1..], step_seconds)
    jellies[i] = jelly.partway_to(next, share)
  }

  Tank { ..self, jellies, food: @food.partway(current, step_seconds, share) }
}

// The nearest jelly that's at a point, or close enough for a finger to have meant it.
pub fn Tank.jelly_near(self, point: Vector) -> read Jelly? {
  nearest = try @jellies.min_by(jelly => jelly.center.distance_to(point) - jelly.radius())
  if nearest.center.distance_to(point) <= nearest.radius() + 0.05 { nearest } else { none }
}
