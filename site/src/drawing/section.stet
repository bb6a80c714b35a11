// How the side view of the whole field is laid out.
import ./axis { Axis, Plot }
import ../rules/plan { Plan }
import ../rules/point { Point }

// The margins leave room for the stage on the left, and for a house on the right. Heights have a
// scale of their own, since a field is far longer than it's high.
pub fn plot_for(plan: Plan, size: Point) -> Plot {
  var low = 0.0, high = F64(plan.rig.hook_height)
  for mark in plan.field.marks {
    low = min(low, F64(mark.height))
    high = max(high, F64(mark.height) + 4.0)
  }

  room = (high - low) * 0.12
  var top = high + 5.0 * room

  // There's room for a proposal's hook too, anywhere in its range.
  if plan.hook_range.ends() is some((_, highest)) {
    top = max(top, F64(highest) + (F64(highest) - low) * 0.1)
  }

  fence = F64(plan.field.fence().distance)
  Plot {
    x: Axis { low: 0.0, high: fence * 1.1, start: 62.0, end: size.x - 12.0 },
    y: Axis { low: low - room, high: top, start: size.y - 22.0, end: 0.0 },
  }
}

// The corners of the ground, from one edge of the drawing to the other and back along its foot.
pub fn ground(plan: Plan, plot: Plot) -> List<Point> {
  field = plan.field
  (left, right, foot) = (-plot.x.high, 2.0 * plot.x.high, 2.0 * plot.y.low - plot.y.high)
  [Point(left, foot), Point(left, field.ground_at(left))]
    + field.marks.map(mark => mark.point())
    + [Point(right, field.ground_at(right)), Point(right, foot)]
}
