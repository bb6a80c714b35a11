import json
import test_tabs { BrowserTab, css, open_tab, wait }
import ../pages { choose_file, enter, figures, open_plan, open_sample, pinned, pull, saved }
import ../rules/examples { Example }
import ../rules/plan { HookRange, Plan }
import ../rules/samples { mixed_plan, plain_plan, sample_plan, small_rig }

with test_tabs

fn choose_example(tab: BrowserTab, example: Example) {
  tab.click("Plans")
  tab.click("Example: {example.title}")
}

fn question(tab: BrowserTab) -> List<Text> { tab.texts(css("dialog h2, dialog p")) }

test "a plan that's saved to a file opens as it was" {
  tab = open_sample()
  enter(tab, "Name of this hang", "Main left")
  before = saved(tab)
  tab.click("Plans")
  tab.click("Save to a file")
  choose_example(tab, :square)
  tab.click("Open without saving")
  expect tab.is_visible("8 cabinets")

  file = tab.downloads()[0]
  expect file.name == "Main left.json"
  choose_file(tab, file.body)
  expect saved(tab) == before and figures(tab)[0] == "±5.25 dB"
}

test "the file has the whole of a mixed plan" {
  var plan = mixed_plan()
  (plan.title, plan.fence_limit, plan.rig.gain) = (" ", 87.5, -1.5)
  (plan.wanted_level, plan.highest_gain) = (95, 6)
  plan.hook_range = HookRange { lowest: 7, highest: 13 }
  tab = open_plan(plan)
  tab.click("Plans")
  tab.click("Save to a file")
  file = tab.downloads()[0]
  expect file.name == "hang.json" and json.try_decode<Plan>(file.text()) == plan
  other = open_tab("/", browser: "phone")
  choose_file(other, file.text())
  expect saved(other) == plan
}

// The Town square, as the page wrote it before it had a wanted level or a range.
const old_square = `{"title":"Town square","rig":{"models":[`
  + `{"name":"Long throw","height":35.0,"depth":55.0,"weight":56.0,"spread":8.0,"level":120.0},`
  + `{"name":"Down fill","height":30.0,"depth":48.0,"weight":40.0,"spread":15.0,"level":114.0},`
  + `{"name":"Compact","height":25.0,"depth":40.0,"weight":26.0,"spread":12.0,"level":112.0}],`
  + `"chain":{"pins":[0.00,0.50,1.00,2.00,3.00,4.00,5.00,7.50,10.00],`
  + `"cabinets":["c","c","c","c","c","c","c","c"],"hinges":[2.00,2.00,2.00,2.00,2.00,2.00,2.00]},`
  + `"frame":{"weight":70.0,"spacing":4.0,"holes":32,"hole":11},"hook_height":6.5,"gain":0.0},`
  + `"field":{"marks":[{"distance":3.0,"height":0.0},{"distance":32.0,"height":0.0},`
  + `{"distance":48.0,"height":5.0}]},"fence_limit":85.0}`

test "an older file opens with no wanted level, no range and a highest gain of 0.0" {
  tab = open_tab("/")
  choose_file(tab, old_square)
  plan = saved(tab)
  expect plan == Example.square.plan()
  expect plan.wanted_level is none and plan.highest_gain == 0
  expect plan.hook_range.lowest is none and plan.hook_range.highest is none
}

test "looking at an example doesn't cost me my plan" {
  tab = open_plan(small_rig())
  choose_example(tab, :square)
  expect saved(tab) == small_rig() and question(tab)[0] == "Replace “Festival field”?"
  expect question(tab)[1].starts_with("“Town square” will take its place")
  tab.press("escape")
  expect question(tab).is_empty() and tab.is_disabled("Undo")
  tab.reload()
  expect saved(tab) == small_rig() and pinned(tab) == "2° 2° 2°"

  choose_example(tab, :square)
  tab.click("Save to a file, then open")
  expect tab.downloads().map(file => json.try_decode<Plan>(file.text())) == [some(small_rig())]
  expect saved(tab) == Example.square.plan() and tab.is_visible("8 cabinets")
  tab.click("Undo")
  expect saved(tab) == small_rig() and tab.is_disabled("Undo")
}

test "after saving to open another, the page names the file to check, until that's dismissed" {
  tab = open_tab("/")
  enter(tab, "Name of this hang", "Main left")
  choose_example(tab, :square)
  tab.click("Save to a file, then open")
  wait(1m)
  expect tab.downloads().map(file => file.name) == ["Main left.json"]
  expect tab.is_visible(
    "Opened “Town square”. Your plan was sent to your downloads as “Main left.json”. "
      + "Check that it's there, since Undo brings your plan back only until a reload."
  )

  tab.set_printing(true)
  expect not tab.is_visible(css(".toast"))
  tab.set_printing(false)
  tab.click("Dismiss")
  expect tab.count(css(".toast")) == 0
}

test "under an odd name, a plan's file is named on a phone's screen, and opens as the same plan" {
  set_time_limit(2m)
  title: Text = each("音".repeat(80), "a".repeat(300), "", "\"\\/\0\n\u{202e}\u{feff}")
  plan = Plan { ..plain_plan([]), title }
  tab = open_plan(plan)
  tab.resize(360, 740)
  choose_example(tab, :square)
  tab.click("Save to a file, then open")
  file = tab.downloads()[0]
  expect file.name.size <= 205 and tab.has_text(css(".toast"), "“{file.name}”")
  expect not tab.overflows_horizontally(css(".toast"))
  choose_file(tab, file.text())
  expect saved(tab) == plan
}

test "an example gives way at once, until it's changed" {
  tab = open_tab("/")
  choose_example(tab, :square)
  expect question(tab).is_empty() and tab.value("Name of this hang") == "Town square"
  enter(tab, "Name of this hang", "Friday")
  for _ in 0..2 {
    choose_file(tab, json.encode(mixed_plan()))
    expect tab.value("Name of this hang") == "Friday" and question(tab)[0] == "Replace “Friday”?"
    tab.click("Cancel")
  }

  choose_file(tab, `{}`)
  expect tab.is_visible("That file isn't a valid plan, so nothing has changed.")
  expect question(tab).is_empty()
    and saved(tab) == Plan { ..Example.square.plan(), title: "Friday" }
}

test "the question comes just when the plan isn't an example, or the one being opened" {
  set_time_limit(2m)
  louder = Plan { ..Example.square.plan(), fence_limit: 85.1 }
  plans = Example.all.map(it => it.plan()) + [louder, mixed_plan()]
  (from, to) = (each(0..5), each(2, 3))
  tab = open_plan(plans[from])
  if to == 2 { choose_example(tab, :square) } else { choose_file(tab, json.encode(louder)) }
  is_asked = from >= 3 and from != to
  expect tab.is_visible("Cancel") == is_asked
    and saved(tab) == plans[if is_asked { from } else { to }]
  if is_asked { tab.click("Open without saving") }
  expect saved(tab) == plans[to] and question(tab).is_empty() and tab.downloads().is_empty()
}

test "cancelling leaves Undo and Redo as they were, and is what a second Enter does" {
  tab = open_sample()
  tab.click("Add a cabinet")
  tab.click("Undo")
  choose_example(tab, :festival)
  tab.press(each("escape", "enter"))
  expect question(tab).is_empty() and tab.is_focused("Plans") and tab.downloads().is_empty()
  expect saved(tab) == sample_plan() and tab.is_disabled("Undo")
  tab.click("Redo")
  expect pinned(tab) == "1° 2° 5° 5°"
}

test "the question is about the plan as it is now, if another tab has changed it" {
  tab = open_plan(Plan { ..mixed_plan(), title: " " })
  choose_example(tab, :square)
  expect question(tab)[0] == "Replace “Unnamed hang”?"
  enter(open_tab("/"), "Name of this hang", "Main right")
  expect question(tab)[0] == "Replace “Main right”?"
  tab.click("Save to a file, then open")
  expect json.try_decode<Plan>(tab.downloads()[0].text())
    == Plan { ..mixed_plan(), title: "Main right" }
}

test "a drag that has changed an example is asked about, and outlasts the question" {
  tab = open_tab("/")
  pull(tab, "Hinge above cabinet 2", -28.0)
  bent = pinned(tab)
  tab.press_in("Plans", "enter")
  tab.press_in("Example: Town square", "enter")
  tab.pointer_up()
  tab.click("Cancel")
  tab.reload()
  expect bent.starts_with("5° 3°") and pinned(tab) == bent
}

test "opening an example by mistake can be undone" {
  tab = open_sample()
  choose_example(tab, :amphitheater)
  tab.click("Open without saving")
  tab.click("Undo")
  expect pinned(tab) == "1° 2° 5°"
}

test "a file with a hinge that's off its pins isn't opened" {
  tab = open_sample()
  edited = json.encode(saved(tab)).replace(`"hinges":[1`, `"hinges":[3`)
  choose_file(tab, edited)
  expect tab.is_visible("That file isn't a valid plan, so nothing has changed.")
  expect pinned(tab) == "1° 2° 5°"
}

test "nor is a file that breaks any other rule of a plan" {
  (good, bad) = each(
    (`"pins":[0.00,1.00`, `"pins":[1.00,0.00`),
    (`"pins":[0.00,1.00`, `"pins":[1.00,1.00`),
    (`20.00]`, `20.01]`),
    (`"cabinets":["a",`, `"cabinets":[`),
    (`"hole":6`, `"hole":8`),
    (`"distance":30.0`, `"distance":50.0`),
    (`"spread":10.0`, `"spread":0.0`),
    (`"highest_gain":0.0`, `"highest_gain":12.1`),
    (`"highest_gain":0.0`, `"highest_gain":0.0,"wanted_level":29.9`),
    (`"hook_range":{}`, `"hook_range":{"lowest":13.1,"highest":13.0}`),
    (`"hook_range":{}`, `"hook_range":{"highest":40.1}`),
  )

  tab = open_sample()
  before = saved(tab)
  expect json.encode(before).contains(good)
  choose_file(tab, json.encode(before).replace(good, bad))
  expect tab.is_visible("That file isn't a valid plan, so nothing has changed.")
  expect saved(tab) == before
}

test "nor is a file that isn't text" {
  tab = open_sample()
  choose_file(tab, [0xff, 0xd8, 0xff])
  expect tab.is_visible("That file isn't a valid plan, so nothing has changed.")
}
