// In the sample's drawing, x is 62 + 6.418 × the distance, and y is 298 − 17.33 × (the height +
// 1.2).
import json
import test_tabs { BrowserTab, css, open_tab }
import ../pages { choose_file, drawn, enter, fact, figures, hold, news, open_sample, saved }
import ../rules/field { Mark }
import ../rules/samples { plain_plan }

with test_tabs

const first_ground = "126.2,277.2 254.5,277.2 382.9,207.9 703.8,242.6"

// The outline of the ground, without the two corners at each end that are outside the drawing.
fn ground(tab: BrowserTab) -> Text {
  points = tab.attribute(css(".ground"), "points") else ""
  corners = points.words().list()
  corners[2..corners.size - 2].join(" ")
}

test "the ground is drawn through its marks, and the fence is measured at ear height" {
  tab = open_sample()
  expect ground(tab) == first_ground
  expect drawn(tab, ".fence circle", "cx") == 704 and drawn(tab, ".fence circle", "cy") == 213
}

test "the fence can be dragged nearer, where it's louder" {
  tab = open_sample()
  hold(tab, [(703.8, 242.6), (575.5, 277.2)])
  expect tab.is_visible("80.0 m, 0.0 m high")
  tab.pointer_up()
  expect figures(tab)[2] > "79"
  tab.click("Undo")
  expect ground(tab) == first_ground
}

test "a stroke across the crowd becomes its slope" {
  tab = open_sample()
  hold(tab, [(90.0, 242.6), (200.0, 242.6), (450.0, 242.6)])
  tab.pointer_up()
  expect ground(tab) == "126.2,277.2 130.7,242.6 382.9,242.6 703.8,242.6"
}

test "a click in the sky, or beside a mark, changes nothing" {
  tab = open_sample()
  for y in [100.0, 270.0] {
    hold(tab, [(250.0, y)])
    tab.pointer_up()
  }

  expect ground(tab) == first_ground and tab.is_disabled("Undo")
}

test "a second finger doesn't take over a drag, and a canceled touch is dropped" {
  tab = open_sample()
  tab.finger_down(css("#field"), 254.5, 277.2)
  tab.finger_move(css("#field"), 254.5, 207.9)
  tab.finger_down(css("#field"), 100.0, 100.0, finger: 2)
  tab.finger_move(css("#field"), 400.0, 100.0, finger: 2)
  tab.finger_up(finger: 2)
  expect ground(tab) == "126.2,277.2 254.5,207.9 382.9,207.9 703.8,242.6"
  tab.cancel_touch()
  expect ground(tab) == first_ground and tab.is_disabled("Undo")
}

test "a height that's entered in the middle of a stroke goes to the point that it's beside" {
  tab = open_sample()
  tab.click("Field")
  hold(tab, [(150.0, 200.0), (190.0, 240.0), (230.0, 200.0)])
  tab.focus("Fence height")
  for key in ["ctrl+a", "7", "enter"] { tab.press(key) }
  expect saved(tab).field.fence() == Mark(100, 7)
}

// In the Festival's drawing, x is 62 + 5.835 × the distance, and y is as in the sample's.
test "a stroke that starts above the barrier leaves it, and the sheet's heights, as they were" {
  tab = open_tab("/")
  hold(tab, [(97.0, 251.2), (470.5, 199.2)])
  tab.pointer_up()
  expect saved(tab).field.barrier() == Mark(6, 0) and saved(tab).field.back() == Mark(70, 4.5)
  expect news(tab) == []
  tab.click("Pinning sheet")
  expect fact(tab, "Hook height") == "10.0 m" and fact(tab, "Lowest corner") == "5.96 m"
}

const hook_news = "The hook is now 8.5 m above the ground, which is level with the barrier."

test "typing the barrier's height says how high the hook now is, and its distance doesn't" {
  tab = open_tab("/")
  tab.click("Field")
  enter(tab, "Barrier distance", "8")
  enter(tab, "Back height", "4")
  expect news(tab) == []
  enter(tab, "Barrier height", "1.5")
  expect news(tab) == [hook_news]
  tab.click("Pinning sheet")
  expect fact(tab, "Hook height") == "8.5 m"
}

test "lowering the barrier says so too, but Undo and Redo say nothing" {
  tab = open_tab("/")
  tab.click("Field")
  enter(tab, "Barrier height", "-2")
  expect news(tab) == ["The hook is now 12.0 m above the ground, which is level with the barrier."]
  tab.click("Pinning sheet")
  expect fact(tab, "Hook height") == "12.0 m" and fact(tab, "Lowest corner") == "7.96 m"
  tab.click("Close")
  tab.click("Dismiss")
  tab.click("Undo")
  expect saved(tab).field.barrier().height == 0 and news(tab) == []
  tab.click("Redo")
  expect saved(tab).field.barrier().height == -2 and news(tab) == []
}

test "dragging the barrier up says so once, when the drag is kept, however it ends" {
  (key, is_kept) =
    each(("", true), ("escape", false), ("left", true), ("ctrl+z", false), ("ctrl+shift+z", true))
  tab = open_tab("/")
  hold(tab, [(97.0, 277.2), (97.0, 251.2)])
  expect tab.is_visible("6.0 m, 1.5 m high") and news(tab) == []
  if key != "" { tab.press_in("Hook", key) }
  tab.pointer_up()
  expect news(tab) == if is_kept { [hook_news] } else { [] }
  tab.click("Pinning sheet")
  expect fact(tab, "Hook height") == if is_kept { "8.5 m" } else { "10.0 m" }
}

test "nothing is said of the hook for a barrier that's dragged along, or for another plan's" {
  tab = open_tab("/")
  var raised = plain_plan([1])
  raised.field.move(0, Mark(10, 2))
  choose_file(tab, json.encode(raised))
  hold(tab, [(126.2, 242.6), (158.3, 242.6)])
  tab.pointer_up()
  expect saved(tab).field.barrier() == Mark(15, 2)
  for _ in 0..2 { tab.click("Undo") }
  expect news(tab) == ["Opened “Test”. Undo brings back the plan that you had."]
}

// With the hook at 11 m, y is 298 − 15.75 × (the height + 1.32).
test "the first stroke after typing is drawn, as a step of its own" {
  tab = open_tab("/")
  tab.click("Rigging")
  tab.type("Hook height (m)", "11")
  hold(tab, [(97.0, 254.0), (470.5, 206.3)])
  tab.pointer_up()
  expect saved(tab).rig.hook_height == 11
  expect saved(tab).field.marks[..3] == [Mark(6, 0), Mark(7.1, 1.5), Mark(70, 4.5)]
  tab.click("Undo")
  expect saved(tab).rig.hook_height == 11 and saved(tab).field.back() == Mark(70, 3)
}
