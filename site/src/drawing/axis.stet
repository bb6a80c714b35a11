// Turns quantities into places in a drawing, and back.
import ../rules/point { Point }

// The values from `low` to `high` are drawn from `start` to `end`.
pub data Axis { low: F64, high: F64, start: F64, end: F64 }

// Returns the shortest axis that has all the values, and ends at multiples of `step`.
pub fn Axis.around(values: [F64], step: F64, start: F64, end: F64) -> Axis {
  var low = values[0], high = values[0]
  for value in values { (low, high) = (min(low, value), max(high, value)) }
  Axis { low: (low / step).floor() * step, high: (high / step).ceil() * step, start, end }
}

pub fn Axis.place(self, value: F64) -> F64 {
  @start + (@end - @start) * (value - @low) / (@high - @low)
}

// A place beyond either end counts as that end.
pub fn Axis.value_at(self, place: F64) -> F64 {
  @low + (@high - @low) * ((place - @start) / (@end - @start)).clamp(0.0, 1.0)
}

// How long one unit is drawn.
pub fn Axis.scale(self) -> F64 { (@end - @start).abs() / (@high - @low) }

// Returns round values that are drawn at least `gap` apart.
pub fn Axis.ticks(self, gap: F64) -> List<Int> {
  step = [1, 2, 5, 10, 20, 50, 100, 200].first_where(step => F64(step) * @scale() >= gap) else 500
  first = (@low / F64(step)).ceil().to_int_clamped()
  last = (@high / F64(step)).floor().to_int_clamped()
  List.filled_by(last - first + 1, i => (first + i) * step)
}

pub data Plot { x: Axis, y: Axis }

pub fn Plot.place(self, point: Point) -> Point { Point(@x.place(point.x), @y.place(point.y)) }

pub fn Plot.point_at(self, place: Point) -> Point {
  Point(@x.value_at(place.x), @y.value_at(place.y))
}

// Returns the `points` of an SVG polygon or polyline.
pub fn Plot.outline(self, points: [Point]) -> Text {
  points.map(point => @place(point)).map(at => "{at.x.to_fixed(1)},{at.y.to_fixed(1)}").join(" ")
}

test "an axis can run up the page" {
  axis = Axis { low: -3.0, high: 17.0, start: 200.0, end: 0.0 }
  expect axis.place(2.0) == 150.0 and axis.value_at(150.0) == 2.0
  expect axis.value_at(-50.0) == 17.0
  expect axis.ticks(30.0) == [0, 5, 10, 15]
}
