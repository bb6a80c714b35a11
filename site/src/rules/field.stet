// The ground, from the front barrier to the neighbors' fence.
import json { Json }
import ./point { Point }
import ./rig { Tenths }

pub const max_marks = 24

// Loudness is estimated this many meters above the ground, in the field and at the fence.
pub const ear_height = 1.7

pub type Distance = Tenths where 1 <= it <= 2000, "Enter a distance from 1 to 2000 m."
pub type Height = Tenths where -50 <= it <= 100, "Enter a height from -50 to 100 m."

// A place on the ground. Its distance is from the spot below the hook, and its height is from the
// drawing's zero, as the hook's is.
pub data Mark is Json { distance: Distance, height: Height }

pub fn Mark.new(distance: Distance, height: Height) -> Mark { Mark { distance, height } }

pub fn Mark.nearest_to(point: Point) -> Mark {
  Mark(
    Tenths.units((point.x * 10.0).round().to_int_clamped(10, 20_000)),
    Tenths.units((point.y * 10.0).round().to_int_clamped(-500, 1000)),
  )
}

pub fn Mark.point(self) -> Point { Point(F64(@distance), F64(@height)) }

// The ground runs straight from each mark to the next. The first is the barrier, the last is the
// fence, and the one before that is the back of the field.
pub type Field { pub readonly marks: List<Mark> } where 3 <= marks.size <= max_marks
  claim every i in 1..@marks.size { @marks[i - 1].distance < @marks[i].distance }

pub Field is Json

// Returns none if there are too few marks or too many, or if they aren't in order.
pub fn Field.of(marks: [Mark]) -> Field? {
  if marks.size < 3 or marks.size > max_marks { return none }
  for i in 1..marks.size {
    if marks[i - 1].distance >= marks[i].distance { return none }
  }

  Field { marks }
}

pub fn Field.barrier(self) -> Mark { @marks[0] }
pub fn Field.back(self) -> Mark { @marks[@marks.size - 2] }
pub fn Field.fence(self) -> Mark { @marks[@marks.size - 1] }

// Whether a mark is one of those between the barrier and the back, which only shape the slope.
pub fn Field.is_inner(self, index: Int) -> Bool { 0 < index < @marks.size - 2 }

pub fn Field.name_of(self, index: Int) -> Text {
  if @is_inner(index) { return "Point {index}" }
  if index == 0 { "Barrier" } else if index == @marks.size - 1 { "Fence" } else { "Back" }
}

// The ground is level before the barrier and beyond the fence.
pub fn Field.ground_at(self, distance: F64) -> F64 {
  next = @marks.find_where(mark => F64(mark.distance) >= distance) else return F64(@fence().height)
  if next == 0 { return F64(@barrier().height) }
  @marks[next - 1].point().height_toward(@marks[next].point(), distance)
}

pub fn Field.ground_below_hook(self) -> Height { @barrier().height }

pub fn Field.ear_at(self, distance: F64) -> Point {
  Point(distance, @ground_at(distance) + ear_height)
}

// Moves a mark, which stops just short of its neighbors.
pub fn Field.move(edit self, index: Size, to: Mark) {
  var distance: Tenths = to.distance
  if index > 0 { distance = max(distance, @marks[index - 1].distance + 0.1) }
  if index < @marks.size - 1 { distance = min(distance, @marks[index + 1].distance - 0.1) }
  @marks[index] = Mark(distance, to.height)
}

// Adds a mark in the middle of the audience's longest stretch, if there's room for one.
pub fn Field.add_mark(edit self) {
  var longest: Size = 1
  for i in 2..@marks.size - 1 {
    if @stretch_before(i) > @stretch_before(longest) { longest = i }
  }

  middle = Mark.nearest_to(@marks[longest - 1].point().halfway_to(@marks[longest].point()))
  self = Field.of(@marks[..longest] + [middle] + @marks[longest..]) else return
}

fn Field.stretch_before(self, index: Size) -> Tenths {
  @marks[index].distance - @marks[index - 1].distance
}

// The barrier, the back and the fence can't be removed.
pub fn Field.remove(edit self, index: Size) {
  if @is_inner(index) { @marks.remove(index) }
}
