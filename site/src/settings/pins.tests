import test_tabs { BrowserTab, css, open_tab }
import ../pages { enter, figures, open_plan, open_sample, pinned, saved }
import ../rules/samples { plain_plan }

with test_tabs

fn add_pins(tab: BrowserTab, typed: Str) {
  tab.type("Pin angles", typed)
  tab.press("enter")
}

fn pins_after_typing(typed: Str) -> List<Angle> {
  tab = open_sample()
  tab.click("Rigging")
  add_pins(tab, typed)
  saved(tab).rig.chain.pins
}

type Spelling = plain | with_comma | with_sign | padded

fn Spelling.of(self, pin: Angle) -> Text {
  match self {
    :plain => words.pin(pin).replace("°", "")
    :with_comma => words.pin(pin).replace("°", "").replace(".", ",")
    :with_sign => words.pin(pin)
    :padded => " {pin} "
  }
}

test "a pin is added once, in order, and only if it's an angle" {
  tab = open_sample()
  tab.click("Rigging")
  for typed in ["3.25", "5.0", "wide", "21", "-1", "7"] { add_pins(tab, typed) }

  expect tab.texts(css(".plate button")).join(" ") == "0° 1° 2° 3.25° 5° 7° 10° 20°"
  expect tab.screen().contains("A pin is an angle from 0 to 20°")
}

test "a pin is taken as it's typed or not at all" {
  tab = open_sample()
  tab.click("Rigging")
  for typed in ["3.256", ".25", "12.5°", "19.99", "20.01", "3, 4", "6,7,8"] { add_pins(tab, typed) }

  expect saved(tab).rig.chain.pins == [0, 0.25, 1, 2, 3, 4, 5, 10, 12.5, 19.99, 20]
  expect saved(tab).rig.chain.hinges == [1, 2, 5]
}

test "typing a pin that's already there adds no other" {
  expect pins_after_typing("1") == [0, 1, 2, 5, 10, 20]
}

test "a comma in a pin is a decimal point, as it is in every other field" {
  expect pins_after_typing(each("7,5", "7,500", "7.5000")) == [0, 1, 2, 5, 7.5, 10, 20]
}

test "several pins can be typed at once" {
  expect pins_after_typing(each("3 7,5", "3, 7.5", "3;7,5", "3°,7.5°"))
    == [0, 1, 2, 3, 5, 7.5, 10, 20]
}

test "a suggested pin can be picked, and leaving the field empties it" {
  tab = open_sample()
  tab.click("Rigging")
  tab.type("Pin angles", "7")
  expect tab.texts(css("[role=option]")) == ["7°", "7.5°"]
  tab.click(css("[role=option]", text: "7.5°"))
  enter(tab, "Pin angles", "3")
  expect saved(tab).rig.chain.pins == [0, 1, 2, 3, 5, 7.5, 10, 20]
  expect tab.value("Pin angles") == "" and tab.is_focused("Hook height (m)")
}

// Quarters of a degree are what the field suggests, so they're the likeliest to be mixed up. Each
// is typed twice, and a short chain is quick to draw.
test "the pins are just those that were typed, however they're spelled" {
  set_time_limit(5m)
  (spelling, from) = (each(Spelling.plain, :with_comma, :with_sign, :padded), each(0, 27, 54))
  var plan = plain_plan([])
  plan.rig.chain.set_pins([0])
  tab = open_plan(plan)
  tab.click("Rigging")
  var expected = plan.rig.chain.pins
  for turn in 0..54 {
    pin = Degrees.units(25 * (from + turn / 2))
    tab.type("Pin angles", spelling.of(pin))
    for key in ["enter", "enter enter", "tab"][turn % 3].words() { tab.press(key) }
    if not expected.has(pin) { expected.push(pin) }
    expect saved(tab).rig.chain.pins == expected
  }
}

test "a thirty-second pin is taken, and a thirty-third is turned down" {
  var plan = plain_plan([1, 2, 5])
  plan.rig.chain.set_pins(List.filled_by(31, i => Degrees.units(50 * i)))
  tab = open_plan(plan)
  tab.click("Rigging")
  for typed in ["19", "20"] { add_pins(tab, typed) }

  expect saved(tab).rig.chain.pins == plan.rig.chain.pins + [19]
  expect tab.is_visible("Keep from 1 to 32 pins.")
}

test "removing a pin that's in use moves its hinges, and the last pin stays" {
  tab = open_sample()
  tab.click("Rigging")
  tab.click("Remove: 5°")
  expect pinned(tab) == "1° 2° 2°"
  expect tab.is_visible("1 hinge moved to the nearest pin that's left.")
  for pin in [0, 1, 2, 20, 10] { tab.click("Remove: {pin}°") }
  expect pinned(tab) == "10° 10° 10°" and tab.is_visible("Keep from 1 to 32 pins.")
}

test "removing the pin that every hinge is on moves them all, and the figures follow" {
  tab = open_tab("/")
  tab.click("Rigging")
  tab.click("Remove: 3°")
  expect tab.is_visible("11 hinges moved to the nearest pin that's left.")
  expect pinned(tab) == "2° 2° 2° 2° 2° 2° 2° 2° 2° 2° 2°"
  expect figures(tab)[0] == "±2.83 dB" and figures(tab)[2] == "90.3 dB"
}

test "one click on a pin's × removes it, and enters the one that's half typed" {
  tab = open_tab("/")
  tab.click("Rigging")
  tab.type("Pin angles", "6")
  tab.click("Remove: 10°")
  expect tab.texts(css(".plate button")).join(" ") == "0° 0.5° 1° 2° 3° 4° 5° 6° 7.5°"
  expect saved(tab).rig.chain.pins == [0, 0.5, 1, 2, 3, 4, 5, 6, 7.5]
  expect tab.value("Pin angles") == "" and tab.is_focused("Pin angles")
  tab.reload()
  expect not tab.browser_messages().has("Leave site?")
}
