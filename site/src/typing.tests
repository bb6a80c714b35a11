import test_tabs { css, wait }
import ./pages { open_sample, pull, saved }
import ./rules/plan { Plan }
import ./rules/samples { sample_plan }

with test_tabs

// Types in a field and then presses on a spot, as a person does, whatever is there by the release.
fn after_click(
  topic: Str,
  field: Str,
  text: Str,
  control: Str,
  is_touch: Bool,
  enters_first: Bool,
) -> (Plan, List<Text>) {
  tab = open_sample()
  tab.click(topic)
  tab.type(field, text)
  if enters_first { tab.press("enter") }
  if is_touch { tab.tap(control) } else { pull(tab, control, 0.0) }
  wait(100ms)
  if not is_touch { tab.pointer_up() }
  wait(1s)
  shown = ".results, .chip, .toast, .settings [aria-pressed=true], [role=tab][aria-selected=true]"
  outcome = (saved(tab), tab.texts(css(shown)) + tab.texts(css("[role=menuitem]")))
  tab.close()
  outcome
}

// Types in a field and then drags, and returns the plan after that and after each of two steps
// back. A part is pressed where it's seen. A stroke starts at one place on the screen, whatever has
// moved.
fn after_drag(
  typing: (Str, Str, Str),
  part: Str,
  is_touch: Bool,
  enters_first: Bool,
) -> List<Plan> {
  (topic, field, text) = typing
  tab = open_sample()
  tab.click(topic)
  tab.type(field, text)
  drawing = tab.bounding_box(css("#field"))
  if enters_first { tab.press("tab") }
  box = if part == "#field" { drawing } else { tab.bounding_box(css(part)) }
  (x, y) = (box.x + box.width / 2.0, box.y + box.height / 2.0)
  page = css("html")
  if is_touch { tab.finger_down(page, x, y) } else { tab.point_at(page, x, y) }
  if not is_touch { tab.pointer_down() }
  for step in [28.0, 56.0] {
    if is_touch { tab.finger_move(page, x - step, y) } else { tab.point_at(page, x - step, y) }
  }

  if is_touch { tab.finger_up() } else { tab.pointer_up() }
  var plans: List<Plan> = [saved(tab)]
  for _ in 0..2 {
    tab.press_in("Hook", "ctrl+z")
    plans.push(saved(tab))
  }

  tab.close()
  plans
}

test "a reload asks first while a field has typing that isn't in the plan yet" {
  (topic, field) = each(
    ("Cabinets", "Name of this hang"),
    ("Cabinets", "Name"),
    ("Cabinets", "Weight (kg)"),
    ("Rigging", "Pin angles"),
    ("Field", "Back distance"),
  )

  ending = each("", "enter", "tab")
  tab = open_sample()
  tab.click(topic)
  tab.type(field, "12")
  if ending != "" { tab.press(ending) }
  tab.reload()
  expect tab.browser_messages().has("Leave site?") == (ending == "")
  expect (saved(tab) == sample_plan()) == (ending == "")
}

// A new pin moves the later ones along, and a low hook brings a warning that moves the proposal.
test "a click does the same with a field half typed as it does once that's entered" {
  set_time_limit(2m)
  (topic, field, text, control) = each(
    ("Rigging", "Pin angles", "3", "Remove: 0°"),
    ("Rigging", "Pin angles", "3", "Remove: 5°"),
    ("Rigging", "Pin angles", "10", "Remove: 10°"),
    ("Rigging", "Pin angles", "wide", "Remove: 20°"),
    ("Rigging", "Pin angles", "3", css(".plate button", text: "10°")),
    ("Rigging", "Pin angles", "3", "Field"),
    ("Rigging", "Hook height (m)", "3", "Propose angles"),
    ("Field", "Back distance", "60", "Remove Point 1"),
    ("Cabinets", "Weight (kg)", "60", "Type B"),
    ("Cabinets", "Weight (kg)", "60", "Take out cabinet 1"),
    ("Cabinets", "Name of this hang", "Friday", "Plans"),
  )

  is_touch = each(false, true)
  expect after_click(topic, field, text, control, is_touch, false)
    == after_click(topic, field, text, control, is_touch, true)
}

test "the checkbox's label isn't missed either, when a warning moves it" {
  tab = open_sample()
  tab.click("Rigging")
  tab.type("Hook height (m)", "3")
  pull(tab, css(".bar label"), 0.0)
  tab.pointer_up()
  expect not tab.is_checked("May change the hole") and saved(tab).rig.hook_height == 3
}

// A low hook brings a warning that pushes the field down, and a high one redraws it to a new scale.
test "a drag does the same with a field half typed as it does once that's entered" {
  set_time_limit(2m)
  (cabinet, back) = ("[aria-label='Hinge above cabinet 3'] polygon", ".mark:nth-last-child(2) .dot")
  (typing, part) = each(
    (("Rigging", "Hook height (m)", "3"), "#field"),
    (("Rigging", "Hook height (m)", "3"), back),
    (("Rigging", "Hook height (m)", "30"), "#field"),
    (("Rigging", "Hook height (m)", "30"), back),
    (("Rigging", "Pin angles", "3"), cabinet),
    (("Rigging", "Holes", "9"), "#chain .hook"),
    (("Field", "Fence distance", "60"), back),
    (("Cabinets", "Name of this hang", "Friday"), "#chain .knob"),
  )

  is_touch = each(false, true)
  plans = after_drag(typing, part, is_touch, false)
  expect plans == after_drag(typing, part, is_touch, true)
  expect plans[0] != plans[1] and plans[1] != plans[2]
}

test "a finger on an empty part of the chain's drawing enters what's typed too" {
  tab = open_sample()
  tab.click("Rigging")
  tab.type("Hook height (m)", "11")
  tab.finger_down(css("#chain"), 5.0, 5.0)
  expect saved(tab).rig.hook_height == 11
}
