import json
import test_tabs { css, open_blank_tab, open_tab }
import ./pages { figures, hold, open_plan, open_sample, pinned, pull, saved }
import ./rules/plan { Plan }
import ./rules/rig { Loudness }
import ./rules/samples { plain_plan, sample_plan }

with test_tabs

test "the figures match the reference" {
  tab = open_sample()
  expect figures(tab) == ["±5.25 dB", "95.6 dB", "78.6 dB", "14.2° down"]
  expect tab.texts(css(".figures .hint"))[1..]
    == ["Barrier 94, back 86", "21.4 dB under the limit", "250.0 kg on hole 6"]
}

test "the fence is over its limit only once it's above it" {
  plan = sample_plan()
  within = open_plan(Plan { ..plan, fence_limit: 78.6 })
  expect within.is_visible("Just within the limit") and within.count(css(".fence.over")) == 0
  over = open_plan(Plan { ..plan, fence_limit: 78.5 })
  expect over.is_visible("0.1 dB over the limit") and over.count(css(".fence.over")) == 1
}

test "the average says how far it is from the wanted level" {
  (wanted_level, words): (Loudness?, Str) = each(
    (some(93.2), "2.4 dB over wanted"),
    (some(95.6), "At the wanted level"),
    (some(95.7), "0.1 dB under wanted"),
    (none, ""),
  )

  tab = open_plan(Plan { ..sample_plan(), wanted_level })
  expect tab.texts(css(".figures .wanted")).join("") == words
}

test "any plan can be drawn" (plan: Plan) {
  set_time_limit(5m)
  tab = open_plan(plan)
  expect tab.count(css("#chain .cabinet")) == plan.rig.chain.cabinets.size
  expect tab.count(css(".mark")) == plan.field.marks.size
  expect tab.count(css(".contour")) == 9 and tab.count(css("#levels polyline")) == 1
}

test "the page survives clicks and typing at random" {
  set_time_limit(5m)
  tab = open_sample()
  tab.run_random_steps(150)
  tab.reload()
  expect figures(tab).size == 4
}

test "a plan that an earlier version kept is carried over" {
  tab = open_blank_tab()
  tab.store(:local, "plan", json.encode(plain_plan([1, 2, 5])))
  tab.visit("/")
  tab.press_in("Hinge above cabinet 4", "left")
  tab.reload()
  expect saved(tab) == plain_plan([1, 2, 10]) and pinned(tab) == "1° 2° 10°"
}

test "a damaged save gives way to the first example" {
  tab = open_sample()
  tab.store(:unsent, "plan", "\{\"title\":")
  tab.reload()
  expect tab.value("Name of this hang") == "Festival field"
}

test "a save that can't be read is reported, whichever version kept it" {
  tab = open_tab("/")
  tab.store(each(:local, :unsent), "plan", each("\{\"title\":", "\{\"title\":\"Main left\"}"))
  tab.reload()
  expect tab.texts(css("main .alert")) == [
    "Your last plan couldn't be read, so this is another. If you saved it to a file, open that.",
  ]
  tab.click("Add a cabinet")
  expect tab.count(css("main .alert")) == 0
}

test "the chain still bends when the browser has no room to save it" {
  tab = open_sample()
  tab.set_storage_full(true)
  for _ in 0..2 { tab.press_in("Hinge above cabinet 4", "left") }
  expect pinned(tab) == "1° 2° 20°"
}

test "the page fits a phone, and its figures stay in sight" {
  tab = open_sample()
  tab.resize(360, 740)
  for topic in ["Rigging", "Field", "Cabinets"] {
    tab.click(topic)
    expect not tab.overflows_horizontally(css("html"))
  }

  tab.click("Add a cabinet")
  expect tab.bounding_box(css("#field")).y < 0.0 and tab.bounding_box(css(".figures")).y == 0.0
}

// Bends the chain or redraws the slope, uses a control by its keys, and returns the plan that's
// saved. Then it does the same for each of two steps back.
fn history_after(
  part: Str,
  topic: Str,
  control: Str,
  keys: Str,
  lets_go_first: Bool,
) -> List<Plan> {
  tab = open_sample()
  tab.press_in("Hook", "right")
  tab.click(topic)
  if part == "slope" {
    hold(tab, [(150.0, 200.0), (190.0, 240.0), (230.0, 200.0)])
  } else {
    pull(tab, part, -28.0)
  }

  if lets_go_first { tab.pointer_up() }
  tab.focus(control)
  for key in keys.words() { tab.press(key) }
  if not lets_go_first { tab.pointer_up() }

  var plans: List<Plan> = [saved(tab)]
  for _ in 0..2 {
    tab.press_in("Hook", "ctrl+z")
    plans.push(saved(tab))
  }

  tab.close()
  plans
}

test "a control does the same in the middle of a drag as it does once that's over" {
  set_time_limit(2m)
  part = each("slope", "Hinge above cabinet 4")
  (topic, control, keys) = each(
    ("Cabinets", "Add a cabinet", "enter"),
    ("Cabinets", "Cabinet to take out", "down down tab enter"),
    ("Cabinets", "Tail", "right"),
    ("Cabinets", "Tail", "ctrl+z"),
    ("Cabinets", "Tail", "ctrl+shift+z"),
    ("Rigging", "Remove: 5°", "enter"),
    ("Field", "Remove Point 1", "enter"),
    ("Field", "Back distance", "ctrl+a 6 0 enter"),
  )

  expect history_after(part, topic, control, keys, false)
    == history_after(part, topic, control, keys, true)
}
