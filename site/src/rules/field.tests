import ./samples { bank }

test "ears follow the ground from mark to mark" {
  heights = [0.0, 10.0, 30.0, 45.0, 100.0, 300.0].map(x => bank().ear_at(x).y.to_fixed(1))
  expect heights == ["1.7", "1.7", "1.7", "4.7", "3.7", "3.7"]
}

test "a mark can't pass its neighbors" {
  var field = bank()
  field.move(1, Mark(900, 3))
  expect field.marks[1] == Mark(49.9, 3)
  field.move(3, Mark(1, 0))
  expect field.fence() == Mark(50.1, 0)
}

test "a new mark halves the longest stretch before the back, and keeps the slope" {
  var field = bank()
  field.add_mark()
  field.add_mark()
  expect field.marks[1..4] == [Mark(20, 0), Mark(30, 0), Mark(40, 2)]
  for _ in 0..30 { field.add_mark() }
  expect field.marks.size == 24
}

test "only the marks between the barrier and the back can be removed" {
  var field = bank()
  for index in reverse 0..4 { field.remove(index) }
  expect field.marks == [Mark(10, 0), Mark(50, 4), Mark(100, 2)]
}

expect [0, 1, 2, 3].map(i => bank().name_of(i)) == ["Barrier", "Point 1", "Back", "Fence"]
expect Field.of([Mark(10, 0), Mark(10, 1), Mark(20, 0)]) is none
