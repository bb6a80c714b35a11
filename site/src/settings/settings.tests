import test_tabs { BrowserTab, css }
import ../pages { enter, figures, open_plan, open_sample, pinned, saved }
import ../rules/field { Mark }
import ../rules/plan { HookRange, Plan }
import ../rules/rig { Frame, Model }
import ../rules/samples { mixed_plan, plain_plan }

with test_tabs

fn values(tab: BrowserTab, fields: [Str]) -> Text { fields.map(it => tab.value(it)).join(" ") }

// The figures are from `python3 reference/model.py 4`.
test "the chain can be cut down to one cabinet, and built up again" {
  tab = open_sample()
  tab.focus("Hinge above cabinet 4")
  for _ in 0..3 { tab.click("Remove the bottom cabinet") }
  expect tab.is_visible("1 cabinet") and tab.is_disabled("Remove the bottom cabinet")
  for _ in 0..2 { tab.press_in("Hook", "right") }
  expect figures(tab) == ["±1.13 dB", "86.2 dB", "78.2 dB", "level"]
  tab.click("Add a cabinet")
  expect pinned(tab) == "0°" and tab.is_visible("Pin between cabinets 1 and 2")
}

test "each field shows its own part of the plan" {
  var plan = mixed_plan()
  plan.rig.gain = -3
  plan.rig.hook_height = 12
  tab = open_plan(plan)
  expect [1, 2, 3, 4, 5].map(i => tab.value("Type of cabinet {i}")).join("") == "baacb"
  tab.click("Type C")
  expect values(tab, ["Name", "Spread (°)", "Height (cm)"]) == "Fill 40.0 20.0"
  expect values(tab, ["Depth (cm)", "Weight (kg)", "Level at 1 m (dB)"]) == "30.0 15.0 111.0"
  tab.click("Rigging")
  expect values(tab, ["Hook height (m)", "In hole", "Holes"]) == "12.0 5 7"
  expect values(tab, ["Hole spacing (cm)", "Frame weight (kg)"]) == "10.0 50.0"
  tab.click("Field")
  expect values(tab, ["Fence limit (dB)", "Gain (dB)"]) == "100.0 -3.0"
  expect values(tab, ["Back distance", "Back height"]) == "50.0 4.0"
}

test "each entry goes to its own part of the type that's shown" {
  tab = open_sample()
  tab.click("Type B")
  enter(tab, "Name", "Wide")
  enter(tab, "Spread (°)", "15")
  enter(tab, "Height (cm)", "30")
  enter(tab, "Depth (cm)", "45")
  enter(tab, "Weight (kg)", "22.5")
  enter(tab, "Level at 1 m (dB)", "111")
  expect saved(tab).rig.models[1]
    == Model { name: "Wide", height: 30, depth: 45, weight: 22.5, spread: 15, level: 111 }
  expect tab.is_visible("250.0 kg on hole 6")
  tab.type("Type of cabinet 4", "b")
  expect tab.is_visible("222.5 kg on hole 6")
}

test "a size that makes no sense is turned down, with a reason" {
  tab = open_sample()
  enter(tab, "Height (cm)", "0")
  expect tab.value("Height (cm)") == "40.0" and tab.is_disabled("Undo")
  expect tab.screen().contains("Enter a size from 10 to 300 cm.")
  enter(tab, "Height (cm)", "tall")
  expect tab.is_visible("Height (cm): Write a number like 40.0.")
  enter(tab, "Height (cm)", " 35,5")
  expect tab.value("Height (cm)") == "35.5"
}

test "the hook and the frame take their entries, and a shorter frame brings the hook in" {
  tab = open_sample()
  tab.click("Rigging")
  tab.type("In hole", "7")
  expect tab.is_visible("Hole 7")
  enter(tab, "Hook height (m)", "8")
  enter(tab, "Holes", "5")
  enter(tab, "Hole spacing (cm)", "2.5")
  enter(tab, "Frame weight (kg)", "30")
  expect saved(tab).rig.frame == Frame { weight: 30, spacing: 2.5, holes: 5, hole: 5 }
  expect saved(tab).rig.hook_height == 8
}

test "zeros at the end of the decimals make no difference, and those of a whole number do" {
  (topic, field, text, shown) = each(
    ("Rigging", "Hook height (m)", "6.50", "6.5"),
    ("Rigging", "Hook height (m)", "6,500", "6.5"),
    ("Rigging", "Hook height (m)", "20", "20.0"),
    ("Rigging", "Holes", "30.0", "30"),
    ("Field", "Fence limit (dB)", "85.00", "85.0"),
    ("Field", "Gain (dB)", "-.50", "-0.5"),
    ("Field", "Back height", ".00", "0.0"),
  )

  tab = open_sample()
  tab.click(topic)
  enter(tab, field, text)
  expect tab.value(field) == shown and tab.count(css(".toast")) == 0
  expect not tab.is_disabled("Undo")
}

test "a number that's too fine is turned down, with the decimals that its field takes" {
  (field, text, reason) = each(
    ("Hook height (m)", "6.55", "Hook height (m): Use one decimal at most."),
    ("Hook height (m)", "6,050", "Hook height (m): Use one decimal at most."),
    ("Lowest hook height (m)", "6.501", "Lowest hook height (m): Use one decimal at most."),
    ("Holes", "30.50", "Holes: Use a whole number, with no decimals."),
    ("Pin angles", "3.256", "A pin is an angle from 0 to 20°, with two decimals at most."),
    ("Hook height (m)", "6.5.0", "Hook height (m): Write a number like 10.0."),
    ("Hook height (m)", "60.00", "Hook height (m): Enter a height from 2 to 40 m."),
  )

  tab = open_sample()
  tab.click("Rigging")
  shown = tab.value(field)
  enter(tab, field, text)
  expect tab.is_visible(reason) and tab.value(field) == shown and tab.is_disabled("Undo")
}

// Each field is given its own number again, padded and then too fine. The count sees to it that a
// field that's added later is listed here.
test "every field for a number ignores zeros at the end, and says when a number is too fine" {
  set_time_limit(2m)
  sizes = "Spread (°)|Height (cm)|Depth (cm)|Weight (kg)|Level at 1 m (dB)"
  frame = "Hook height (m)|Holes|Hole spacing (cm)|Frame weight (kg)|{range_fields.join("|")}"
  marks = ["Barrier", "Point 1", "Back", "Fence"].map(it => "{it} distance|{it} height").join("|")
  levels = "Fence limit (dB)|Gain (dB)|{level_fields.join("|")}|{marks}"
  (topic, labels) = each(("Cabinets", copy sizes), ("Rigging", frame), ("Field", levels))

  hook_range = HookRange { lowest: 7.5, highest: 20 }
  plan = Plan { ..plain_plan([]), wanted_level: 100, highest_gain: -0.5, hook_range }
  tab = open_plan(plan)
  tab.click(topic)
  expect tab.count(css("input[inputmode=decimal]")) == labels.split('|').list().size
  for label in labels.split('|') {
    shown = tab.value(label)
    padded: Text = if shown.has('.') { "{shown}0" } else { "{shown}.0" }
    for text in [copy padded, padded.replace(".", ",") + "0".repeat(30)] { enter(tab, label, text) }
    expect tab.count(css(".toast")) == 0
    enter(tab, label, padded + "1")
    expect tab.has_text(css(".toast"), "decimal") and saved(tab) == plan
    tab.click("Dismiss")
  }
}

const range_fields = ["Lowest hook height (m)", "Highest hook height (m)"]
const level_fields = ["Wanted level (dB)", "Highest gain (dB)"]

test "the wanted level, the highest gain and the range are kept, emptied and undone" {
  tab = open_sample()
  before = saved(tab)
  tab.click("Field")
  expect values(tab, level_fields) == " 0.0"
  enter(tab, "Wanted level (dB)", "97,5")
  enter(tab, "Highest gain (dB)", "-2")
  tab.click("Rigging")
  expect values(tab, range_fields) == " "
  enter(tab, "Lowest hook height (m)", "7")
  enter(tab, "Highest hook height (m)", "9")
  hook_range = HookRange { lowest: 7, highest: 9 }
  entered = Plan { ..before, wanted_level: 97.5, highest_gain: -2, hook_range }
  expect saved(tab) == entered

  tab.reload()
  tab.click("Rigging")
  expect values(tab, range_fields) == "7.0 9.0"
  for field in range_fields { enter(tab, field, " ") }
  tab.click("Field")
  expect values(tab, level_fields) == "97.5 -2.0"
  enter(tab, "Wanted level (dB)", "")
  expect saved(tab) == Plan { ..before, highest_gain: -2 }
  for _ in 0..3 { tab.click("Undo") }
  expect saved(tab) == entered and tab.value("Wanted level (dB)") == "97.5"
}

test "each of those is turned down outside its limits" {
  (topic, field, text, reason) = each(
    ("Field", "Wanted level (dB)", "29.9", "Enter a level from 30 to 150 dB."),
    ("Field", "Wanted level (dB)", "150.1", "Enter a level from 30 to 150 dB."),
    ("Field", "Wanted level (dB)", "loud", "Write a number like 97.0."),
    ("Field", "Highest gain (dB)", "12.1", "Enter a gain from -60 to 12 dB."),
    ("Field", "Highest gain (dB)", "", "Write a number like 0.0."),
    ("Rigging", "Lowest hook height (m)", "1.9", "Enter a height from 2 to 40 m."),
    ("Rigging", "Highest hook height (m)", "40.1", "Enter a height from 2 to 40 m."),
  )

  tab = open_sample()
  tab.click(topic)
  shown = tab.value(field)
  enter(tab, field, text)
  expect tab.is_visible("{field}: {reason}")
  expect tab.value(field) == shown and tab.is_disabled("Undo")
}

test "a lowest hook height above the highest is refused, whichever is typed last" {
  (first, last, crossing) = each((1, 0, "13.1"), (0, 1, "12.9"))
  tab = open_sample()
  tab.click("Rigging")
  enter(tab, range_fields[first], "13")
  before = saved(tab)
  enter(tab, range_fields[last], crossing)
  expect tab.is_visible("The lowest hook height can't be above the highest.")
  expect saved(tab) == before and tab.value(range_fields[last]) == ""
  enter(tab, range_fields[last], "13")
  expect saved(tab).hook_range == HookRange { lowest: 13, highest: 13 }
}

test "the gain moves every level, and leaves the evenness alone" {
  tab = open_sample()
  tab.click("Field")
  enter(tab, "Gain (dB)", "-3")
  enter(tab, "Fence limit (dB)", "75")
  expect figures(tab) == ["±5.25 dB", "92.6 dB", "75.6 dB", "14.2° down"]
  expect tab.is_visible("0.6 dB over the limit")
}

test "the ground can be typed in, a point at a time" {
  tab = open_sample()
  tab.click("Field")
  tab.click("Add a point")
  enter(tab, "Point 1 height", "-1.5")
  tab.click("Remove Point 2")
  enter(tab, "Back distance", "120")
  expect saved(tab).field.marks == [Mark(10, 0), Mark(20, -1.5), Mark(99.9, 4), Mark(100, 2)]
  expect tab.is_visible("Back stopped short of its neighbor. Move that one first.")
}

test "the fence is still listed when the field has all the points that it can" {
  tab = open_sample()
  tab.click("Field")
  for _ in 0..20 { tab.click("Add a point") }
  expect tab.is_disabled("Add a point") and tab.value("Fence distance") == "100.0"
}

test "the hook's height is also given above the ground, where that isn't at zero" {
  var plan = plain_plan([1, 2, 5])
  plan.field.move(0, Mark(10, -1.5))
  tab = open_plan(plan)
  tab.click("Rigging")
  expect tab.value("Hook height (m)") == "10.0"
  expect tab.is_visible("That's 11.5 m above the ground, which is level with the barrier.")
}
