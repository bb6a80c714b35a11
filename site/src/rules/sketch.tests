import ./plan { Plan }
import ./samples { bank }

test "a straight stroke past both ends leaves only the barrier, the back and the fence" {
  field = redrawn(bank(), [Point(70.0, 6.0), Point(0.0, -1.0)])
  expect field?.marks == [Mark(10, 0), Mark(50, 4), Mark(100, 2)]
}

test "if a stroke passes over the barrier, the ground rises to it just beyond" {
  field = redrawn(bank(), [Point(70.0, 7.0), Point(0.0, 0.0)])
  expect field?.marks == [Mark(10, 0), Mark(10.7, 1.1), Mark(50, 5), Mark(100, 2)]
}

test "a stroke keeps its corner, and leaves the ground beyond it alone" {
  field = redrawn(bank(), [Point(14.0, 0.0), Point(20.0, 3.0), Point(26.0, 0.0)])
  expect field?.marks == [Mark(10, 0), Mark(14, 0), Mark(20, 3), Mark(26, 0)] + bank().marks[1..]
}

test "going back over a stroke corrects it" {
  stroke = [Point(10.0, 9.0), Point(50.0, 9.0), Point(50.0, 1.0), Point(10.0, 1.0)]
  expect redrawn(bank(), stroke)?.marks == [Mark(10, 0), Mark(10.7, 1), Mark(50, 1), Mark(100, 2)]
}

test "a click, or a stroke beyond the audience, draws nothing" {
  expect redrawn(bank(), []) is none
  expect redrawn(bank(), [Point(20.0, 5.0), Point(20.5, 5.0)]) is none
  expect redrawn(bank(), [Point(60.0, 5.0), Point(90.0, 5.0)]) is none
}

test "a scribble is cut down to the marks that a field can hold" {
  scribble = List.filled_by(41, i => Point(10.0 + F64(i), F64(i % 2) * 8.0))
  expect redrawn(bank(), scribble) is some(field) and field.marks.size == 24
}

test "no stroke moves the fence, or the ends of the audience" (field: Field, marks: List<Mark>) {
  after = redrawn(field, marks.map(mark => mark.point())) else field
  expect after.fence() == field.fence()
  expect after.barrier() == field.barrier()
  expect after.back().distance == field.back().distance
}

test "no stroke changes a height on the sheet" (plan: Plan, marks: List<Mark>) {
  after = Plan { ..plan, field: redrawn(plan.field, marks.map(mark => mark.point())) else return }
  expect after.hook_above_ground() == plan.hook_above_ground()
  expect after.clearance() == plan.clearance()
}
