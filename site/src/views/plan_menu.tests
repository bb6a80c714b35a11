import json
import test_tabs
import ../pages { enter, figures, open_plan, open_sample, pinned, saved }
import ../rules/plan { Plan }
import ../rules/samples { mixed_plan }

with test_tabs

test "a plan that's saved to a file opens as it was" {
  tab = open_sample()
  enter(tab, "Name of this hang", "Main left")
  before = saved(tab)
  tab.click("Plans")
  tab.click("Save to a file")
  tab.click("Plans")
  tab.click("Example: Town square")
  expect tab.is_visible("8 cabinets")

  file = tab.downloads()[0]
  tab.add_file(file.name, "application/json", file.body)
  tab.type("Plan file", "Main left.json")
  expect saved(tab) == before and figures(tab)[0] == "±5.25 dB"
}

test "the file has the whole of a mixed plan" {
  var plan = mixed_plan()
  (plan.title, plan.fence_limit, plan.rig.gain) = (" ", 87.5, -1.5)
  tab = open_plan(plan)
  tab.click("Plans")
  tab.click("Save to a file")
  file = tab.downloads()[0]
  expect file.name == "hang.json" and json.try_decode<Plan>(file.text()) == plan
}

test "opening an example by mistake can be undone" {
  tab = open_sample()
  tab.click("Plans")
  tab.click("Example: Hillside amphitheater")
  tab.click("Undo")
  expect pinned(tab) == "1° 2° 5°"
}

test "a file with a hinge that's off its pins isn't opened" {
  tab = open_sample()
  edited = json.encode(saved(tab)).replace(`"hinges":[1`, `"hinges":[3`)
  tab.add_file("edited.json", "application/json", edited.bytes)
  tab.type("Plan file", "edited.json")
  expect tab.is_visible("That file isn't a valid plan, so nothing has changed.")
  expect pinned(tab) == "1° 2° 5°"
}

test "nor is a file that breaks any other rule of a plan" {
  (good, bad) = each(
    (`"pins":[0.00,1.00`, `"pins":[1.00,0.00`),
    (`"pins":[0.00,1.00`, `"pins":[1.00,1.00`),
    (`20.00]`, `20.01]`),
    (`"cabinets":["a",`, `"cabinets":[`),
    (`"hole":6`, `"hole":8`),
    (`"distance":30.0`, `"distance":50.0`),
    (`"spread":10.0`, `"spread":0.0`),
  )

  tab = open_sample()
  before = saved(tab)
  expect json.encode(before).contains(good)
  tab.add_file("edited.json", "application/json", json.encode(before).replace(good, bad).bytes)
  tab.type("Plan file", "edited.json")
  expect tab.is_visible("That file isn't a valid plan, so nothing has changed.")
  expect saved(tab) == before
}

test "nor is a file that isn't text" {
  tab = open_sample()
  tab.add_file("photo.json", "application/json", [0xff, 0xd8, 0xff])
  tab.type("Plan file", "photo.json")
  expect tab.is_visible("That file isn't a valid plan, so nothing has changed.")
}
