// An offer lasts only as long as the plan that it was made for.
import test_tabs { BrowserTab, becomes_true, css, open_tab, wait }
import ./pages {
  buttons, enter, hold, open_plan, open_sample, open_with_limit, pinned, pull, said, saved, search,
}
import ./rules/samples { plain_plan }

with test_tabs

// The keys still work during a drag, so a search can start from its draft.
fn search_while_dragging(tab: BrowserTab, angles: Str) {
  tab.press_in("Propose angles", "enter")
  expect becomes_true(10s, () => tab.is_visible("Use these angles"))
  expect said(tab)[1].starts_with("{angles} on hole 6")
}

test "a search ends without a proposal if it's stopped, or if the chain changes" {
  tab = open_sample()
  tab.click("Propose angles")
  tab.click(each("Stop", "Add a cabinet"))
  wait(5s)
  expect buttons(tab) == ["Propose angles"]
}

test "a proposal is withdrawn when anything that it was judged by changes" {
  (topic, field, text) = each(
    ("Field", "Fence distance", "60"),
    ("Field", "Gain (dB)", "3"),
    ("Rigging", "Hook height (m)", "12"),
    ("Cabinets", "Spread (°)", "20"),
  )

  tab = open_sample()
  search(tab)
  tab.click(topic)
  expect tab.is_visible("Use these angles")
  enter(tab, field, text)
  expect buttons(tab) == ["Propose angles"] and pinned(tab) == "1° 2° 5°"
}

test "a proposal is withdrawn when the plan changes, even in another tab" {
  tab = open_sample()
  search(tab)
  other = open_tab("/")
  other.click("Field")
  enter(other, "Fence limit (dB)", "80")
  expect buttons(tab) == ["Propose angles"] and tab.count(css(".proposed")) == 0
}

test "an outcome that changed the hole doesn't come back once the hole may not change" {
  tab = open_sample()
  search(tab)
  tab.click("Add a cabinet")
  tab.click("May change the hole")
  tab.click("Undo")
  expect buttons(tab) == ["Propose angles"]
}

// The drag moves the fence away. Where it really is, this proposal leaves 78.9 dB.
test "a proposal for a draft goes with it, since it may be too loud for the plan that's saved" {
  tab = open_with_limit(78.8)
  before = saved(tab)
  hold(tab, [(703.8, 242.6), (768.0, 298.0)])
  search_while_dragging(tab, "10° 20° 20°")
  tab.press("escape")
  tab.pointer_up()
  expect buttons(tab) == ["Propose angles"]
  expect saved(tab) == before and pinned(tab) == "1° 2° 5°" and tab.is_disabled("Undo")
}

// The drag moves the hook to hole 6, where this is the best curve.
test "a proposal that's offered in the middle of a drag is used when its button is pressed" {
  tab = open_plan(plain_plan([0, 0, 20], hole: 4))
  tab.click("May change the hole")
  pull(tab, css("#chain .hook"), -28.0)
  search_while_dragging(tab, "0° 20° 20°")
  tab.press_in("Use these angles", "enter")
  tab.pointer_up()
  expect saved(tab) == plain_plan([0, 20, 20], hole: 6)
  tab.click("Undo")
  expect saved(tab) == plain_plan([0, 0, 20], hole: 6)
  tab.click("Undo")
  expect saved(tab) == plain_plan([0, 0, 20], hole: 4)
}
