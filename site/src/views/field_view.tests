// In the sample's drawing, x is 62 + 6.418 × the distance, and y is 298 − 17.33 × (the height +
// 1.2).
import test_tabs { BrowserTab, css }
import ../pages { drawn, figures, open_sample, saved }
import ../rules/field { Mark }

with test_tabs

const first_ground = "126.2,277.2 254.5,277.2 382.9,207.9 703.8,242.6"

// The outline of the ground, without the two corners at each end that are outside the drawing.
fn ground(tab: BrowserTab) -> Text {
  points = tab.attribute(css(".ground"), "points") else ""
  corners = points.words().list()
  corners[2..corners.size - 2].join(" ")
}

test "the ground is drawn through its marks, and the fence is measured at ear height" {
  tab = open_sample()
  expect ground(tab) == first_ground
  expect drawn(tab, ".fence circle", "cx") == 704 and drawn(tab, ".fence circle", "cy") == 213
}

test "the fence can be dragged nearer, where it's louder" {
  tab = open_sample()
  tab.point_at(css("#field"), 703.8, 242.6)
  tab.pointer_down()
  tab.point_at(css("#field"), 575.5, 277.2)
  expect tab.is_visible("80.0 m, 0.0 m high")
  tab.pointer_up()
  expect figures(tab)[2] > "79"
  tab.click("Undo")
  expect ground(tab) == first_ground
}

test "a stroke across the crowd becomes its slope" {
  tab = open_sample()
  tab.point_at(css("#field"), 90.0, 242.6)
  tab.pointer_down()
  for x in [200.0, 450.0] { tab.point_at(css("#field"), x, 242.6) }
  tab.pointer_up()
  expect ground(tab) == "126.2,242.6 382.9,242.6 703.8,242.6"
}

test "a click in the sky, or beside a mark, changes nothing" {
  tab = open_sample()
  for y in [100.0, 270.0] {
    tab.point_at(css("#field"), 250.0, y)
    tab.pointer_down()
    tab.pointer_up()
  }

  expect ground(tab) == first_ground and tab.is_disabled("Undo")
}

test "a second finger doesn't take over a drag, and a canceled touch is dropped" {
  tab = open_sample()
  tab.finger_down(css("#field"), 254.5, 277.2)
  tab.finger_move(css("#field"), 254.5, 207.9)
  tab.finger_down(css("#field"), 100.0, 100.0, finger: 2)
  tab.finger_move(css("#field"), 400.0, 100.0, finger: 2)
  tab.finger_up(finger: 2)
  expect ground(tab) == "126.2,277.2 254.5,207.9 382.9,207.9 703.8,242.6"
  tab.cancel_touch()
  expect ground(tab) == first_ground and tab.is_disabled("Undo")
}

test "a height that's entered in the middle of a stroke goes to the point that it's beside" {
  tab = open_sample()
  tab.click("Field")
  tab.point_at(css("#field"), 150.0, 200.0)
  tab.pointer_down()
  for (x, y) in [(190.0, 240.0), (230.0, 200.0)] { tab.point_at(css("#field"), x, y) }
  tab.focus("Fence height")
  for key in ["ctrl+a", "7", "enter"] { tab.press(key) }
  expect saved(tab).field.fence() == Mark(100, 7)
}
