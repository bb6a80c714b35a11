import test_tabs { BrowserTab, css, open_tab }
import ../pages { corners, drawn, figures, lean, open_plan, open_sample, pinned, pull, saved }
import ../rules/samples { mixed_plan, sample_plan }

with test_tabs

test "the chain is drawn at its true angles, with its weight below the hook" {
  var plan = sample_plan()
  plan.rig.chain.set_kind(3, :c)
  tab = open_plan(plan)
  expect tab.texts(css(".cabinet text")) == ["1", "2", "3", "4"]
  expect pinned(tab) == "1° 2° 5°"
  expect lean(tab, "#chain .kind-c .grille") == "22"
  expect drawn(tab, "#chain .hook", "cx") is some(x) and drawn(tab, ".plumb circle", "cx") == x
}

// The cabinets are 50 cm high and 70 cm deep, and 20 cm high and 30 cm deep.
test "cabinets of different sizes are drawn to one scale" {
  var plan = mixed_plan()
  plan.rig.chain.set_pins([0])
  tab = open_plan(plan)
  large = corners(tab, "#chain [aria-label='Hinge above cabinet 2'] polygon")
  small = corners(tab, "#chain .kind-c polygon")
  centimeter = large[1].minus(large[0]).length() / 50.0
  sides = [large, small].flat_map(box => [0, 1, 2, 3].map(i => box[(i + 1) % 4].minus(box[i])))
  expect sides.map(side => (side.length() / centimeter).to_fixed(0)).join(" ")
    == "50 70 50 70 20 30 20 30"
}

// The new figures are from `python3 reference/model.py 6 1 2 10`.
test "a pin on the plate goes in the hinge that's picked" {
  tab = open_sample()
  tab.focus("Hinge above cabinet 4")
  expect tab.is_visible("Pin between cabinets 3 and 4")
  tab.click(css(".plate button", text: "10°"))
  expect pinned(tab) == "1° 2° 10°"
  expect tab.texts(css(".plate [aria-pressed=true]")) == ["10°"]
  expect figures(tab) == ["±5.32 dB", "95.6 dB", "78.4 dB", "14.1° down"]
  tab.reload()
  expect pinned(tab) == "1° 2° 10°"
}

test "the arrow keys move a hinge, the tail and the hook" {
  tab = open_sample()
  tab.press_in("Hinge above cabinet 2", "left")
  expect pinned(tab) == "2° 2° 5°"
  tab.press_in("Tail", "right")
  expect pinned(tab) == "1° 1° 2°"
  tab.press_in("Hook", "right")
  expect tab.is_visible("Hole 5")
}

test "a drag shows as it goes, and is one step to undo" {
  tab = open_sample()
  pull(tab, "Hinge above cabinet 3", -28.0)
  expect pinned(tab) == "1° 10° 5°" and tab.is_disabled("Undo")
  tab.pointer_up()
  tab.press("ctrl+z")
  expect pinned(tab) == "1° 2° 5°" and tab.is_disabled("Undo")
  tab.click("Redo")
  expect pinned(tab) == "1° 10° 5°"
}

test "dragging the tail curls the whole chain" {
  tab = open_sample()
  pull(tab, "Tail", -42.0)
  tab.pointer_up()
  expect pinned(tab) == "2° 10° 20°"
}

test "Escape drops a drag, even if the pointer goes on moving" {
  tab = open_sample()
  pull(tab, "Hinge above cabinet 3", -28.0)
  tab.press("escape")
  tab.point_at(css("html"), 5.0, 300.0)
  tab.pointer_up()
  expect pinned(tab) == "1° 2° 5°" and tab.is_disabled("Undo")
}

fn pull_after_typing(text: Str) -> BrowserTab {
  tab = open_tab("/")
  tab.click("Rigging")
  tab.type("Hook height (m)", text)
  pull(tab, "Hinge above cabinet 6", -28.0)
  tab
}

fn height_and_hinge(tab: BrowserTab) -> Text {
  "{tab.value("Hook height (m)")} m, {pinned(tab).words().list()[4]}"
}

test "a press enters what's typed, and the drag is then a step of its own" {
  tab = pull_after_typing("11")
  tab.pointer_up()
  expect height_and_hinge(tab) == "11.0 m, 5°"
  for shown in ["11.0 m, 3°", "10.0 m, 3°"] {
    tab.press("ctrl+z")
    expect height_and_hinge(tab) == shown
  }
}

test "the drag works even if what's typed is refused" {
  tab = pull_after_typing("abc")
  tab.pointer_up()
  expect height_and_hinge(tab) == "10.0 m, 5°"
  expect tab.is_visible("Hook height (m): Write a number like 10.0.")
}

test "Escape drops the drag, and not what was typed before it" {
  tab = pull_after_typing("11")
  expect height_and_hinge(tab) == "11.0 m, 5°"
  tab.press("escape")
  tab.pointer_up()
  expect height_and_hinge(tab) == "11.0 m, 3°" and saved(tab).rig.hook_height == 11
}

test "a change in another tab shows here, and can't be undone from here" {
  tab = open_sample()
  tab.press_in("Hook", "right")
  open_tab("/").press_in("Hinge above cabinet 2", "right")
  expect pinned(tab) == "0° 2° 5°" and tab.is_disabled("Undo")
}

test "a drag can't bring back a pin that another tab has removed" {
  tab = open_sample()
  pull(tab, "Hinge above cabinet 3", -28.0)
  other = open_tab("/")
  other.click("Rigging")
  other.click("Remove: 10°")
  expect pinned(tab) == "1° 2° 5°"
  tab.pointer_up()
  expect saved(tab).rig.chain.pins == [0, 1, 2, 5, 20] and pinned(tab) == "1° 2° 5°"
}

test "a touch that the browser takes over for scrolling bends nothing" {
  tab = open_sample()
  box = tab.bounding_box("Hinge above cabinet 3")
  (x, y) = (box.x + box.width / 2.0, box.y + box.height / 2.0)
  tab.finger_down(css("html"), x, y)
  tab.finger_move(css("html"), x - 28.0, y)
  expect pinned(tab) == "1° 10° 5°"
  tab.cancel_touch()
  expect pinned(tab) == "1° 2° 5°"
}
