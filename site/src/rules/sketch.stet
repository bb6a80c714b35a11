// Turns a line that's drawn by hand into a few marks on the audience's slope.
import ./field { Field, Mark, max_marks }
import ./point { Point }

const sample_count = 60

// A wobble of less than this many meters is taken for an unsteady hand.
const wobble = 0.15

// A stroke that's shorter than this share of the field is taken for a click.
const least_share = 0.03

// Replaces the slope under a stroke. The back keeps its distance, and the barrier and the marks
// beyond the stroke's ends stay as they are. Returns none if the stroke is too short, or if those
// marks leave no room for its own.
pub fn redrawn(field: Field, stroke: [Point]) -> Field? {
  // The sheet's heights are measured from the ground below the hook, so no stroke may move that.
  claim if result is some(redone) {
    redone.barrier() == field.barrier() and redone.ground_below_hook() == field.ground_below_hook()
  }

  (front, back) = (F64(field.barrier().distance), F64(field.back().distance))
  var from = back, to = front
  for point in stroke {
    (from, to) = (min(from, max(point.x, front)), max(to, min(point.x, back)))
  }

  if to - from < least_share * (back - front) { return none }

  var drawn = samples(stroke, from, to)
  (first, last) = (try drawn.first(), try drawn.last())

  // A stroke that reaches the barrier is joined to it.
  if first.distance <= field.barrier().distance { drawn[0] = field.barrier() }
  before = field.marks.filter(mark => mark.distance < first.distance)
  after = field.marks.filter(mark => mark.distance > last.distance)
  simplify(edit drawn, max_marks - before.size - after.size)
  Field.of(before + drawn + after)
}

fn samples(stroke: [Point], from: F64, to: F64) -> List<Mark> {
  var marks = List<Mark>()
  for i in 0..=sample_count {
    x = min(from + (to - from) * F64(i) / F64(sample_count), to)
    mark = Mark.nearest_to(Point(x, height_at(stroke, x) else continue))
    if marks.last()?.distance != mark.distance { marks.push(mark) }
  }

  marks
}

// Where the stroke has doubled back, its latest pass counts.
fn height_at(stroke: [Point], x: F64) -> F64? {
  for i in reverse 1..stroke.size {
    (a, b) = (stroke[i - 1], stroke[i])
    if a.x != b.x and min(a.x, b.x) <= x <= max(a.x, b.x) { return a.height_toward(b, x) }
  }

  none
}

// Drops the marks that matter least, until each that's left is a real bend and there's room for
// all.
fn simplify(edit marks: List<Mark>, room: Int) {
  claim marks.first() == old marks.first()

  while marks.size > 2 {
    var slightest: Size = 1
    for i in 2..marks.size - 1 {
      if bend_at(marks, i) < bend_at(marks, slightest) { slightest = i }
    }

    if bend_at(marks, slightest) >= wobble and marks.size <= room { return }
    marks.remove(slightest)
  }
}

fn bend_at(marks: [Mark], index: Size) -> F64 {
  here = marks[index].point()
  (here.y - marks[index - 1].point().height_toward(marks[index + 1].point(), here.x)).abs()
}
