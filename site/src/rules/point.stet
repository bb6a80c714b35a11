// Points in a side view, in meters. x runs from the hook toward the audience, and y runs up.

pub data Point { x: F64, y: F64 }

pub fn Point.new(x: F64, y: F64) -> Point { Point { x, y } }
pub fn Point.plus(self, other: Point) -> Point { Point(@x + other.x, @y + other.y) }
pub fn Point.minus(self, other: Point) -> Point { Point(@x - other.x, @y - other.y) }
pub fn Point.times(self, factor: F64) -> Point { Point(@x * factor, @y * factor) }
pub fn Point.length(self) -> F64 { (@x * @x + @y * @y).sqrt() }
pub fn Point.halfway_to(self, other: Point) -> Point { @plus(other).times(0.5) }

// The height at `x` of the straight line from here to `other`.
pub fn Point.height_toward(self, other: Point, x: F64) -> F64 {
  @y + (other.y - @y) * (x - @x) / (other.x - @x)
}

// Goes `ahead` in the direction `aim`, which is in radians above the horizon, and then `up` at a
// right angle to that.
pub fn Point.moved(self, aim: F64, ahead: F64 = 0.0, up: F64 = 0.0) -> Point {
  (sine, cosine) = (aim.sin(), aim.cos())
  Point(@x + ahead * cosine - up * sine, @y + ahead * sine + up * cosine)
}
