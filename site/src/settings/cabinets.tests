import test_tabs { BrowserTab, becomes_true, css, open_tab, wait }
import ../pages { buttons, column, fact, figures, open_plan, pinned, saved }
import ../rules/examples { Example }
import ../rules/samples { j_festival }

with test_tabs

fn take_out_number(tab: BrowserTab, number: Int) {
  tab.type("Cabinet to take out", "{number}")
  tab.click("Take out cabinet {number}")
}

fn types(tab: BrowserTab) -> Text {
  List
    .filled_by(tab.count(css(".order select")), i => tab.value("Type of cabinet {i + 1}"))
    .join("")
}

test "a cabinet from the middle leaves its two angles in one hinge" {
  tab = open_plan(j_festival())
  expect figures(tab) == ["±1.49 dB", "100.7 dB", "88.5 dB", "5.0° down"]
  take_out_number(tab, 7)
  expect types(tab) == "aaaaaaaaabb" and pinned(tab) == "0° 0° 0° 0° 0° 5° 3° 7.5° 10° 10°"
  expect tab.is_visible("Took out cabinet 7. The new hinge is at 5°.")
  expect figures(tab) == ["±1.69 dB", "100.1 dB", "87.8 dB", "5.4° down"]
  tab.click("Pinning sheet")
  expect column(tab, :pin).join(" ") == "frame 0° 0° 0° 0° 0° 5° 3° 7.5° 10° 10°"
  expect fact(tab, "Hook in hole") == "14 from the front" and fact(tab, "Hook height") == "10.0 m"
  expect fact(tab, "Load on the hook") == "654.0 kg"
}

test "each cabinet that's taken out is one step to undo, and is kept" {
  tab = open_plan(j_festival())
  take_out_number(tab, 7)
  eleven = saved(tab)
  take_out_number(tab, 3)
  expect pinned(tab) == "0° 0° 0° 0° 5° 3° 7.5° 10° 10°"
  expect figures(tab)[0] == "±2.01 dB" and figures(tab)[2] == "86.8 dB"
  tab.click("Undo")
  expect saved(tab) == eleven
  tab.click("Undo")
  expect saved(tab) == j_festival() and tab.is_disabled("Undo")
  for _ in 0..2 { tab.click("Redo") }
  tab.reload()
  expect types(tab) == "aaaaaaaabb" and pinned(tab) == "0° 0° 0° 0° 5° 3° 7.5° 10° 10°"
}

test "the top cabinet takes the hinge below it along" {
  tab = open_plan(Example.festival.plan())
  take_out_number(tab, 1)
  expect types(tab) == "aaaaaaaaabb" and pinned(tab) == "3° 3° 3° 3° 3° 3° 3° 3° 3° 3°"
  expect figures(tab) == ["±3.28 dB", "99.1 dB", "89.1 dB", "3.9° up"]
  expect tab.is_visible("Took out cabinet 1.") and tab.is_visible("1.1 dB over the limit")
}

test "the bottom cabinet goes as it does by the minus button, even if its hinge is picked" {
  tab = open_plan(Example.festival.plan())
  tab.click("Remove the bottom cabinet")
  by_minus = saved(tab)
  tab.click("Undo")
  tab.focus("Hinge above cabinet 12")
  take_out_number(tab, 12)
  expect saved(tab) == by_minus and types(tab) == "aaaaaaaaaab"
  expect figures(tab)[0] == "±3.55 dB" and figures(tab)[2] == "89.3 dB"
  expect tab.is_visible("Took out cabinet 12.") and tab.value("Cabinet to take out") == "11"
  expect tab.is_visible("Pin between cabinets 10 and 11")
  tab.click(css(".plate button", text: "10°"))
  expect pinned(tab) == "3° 3° 3° 3° 3° 3° 3° 3° 3° 10°"
}

test "the keyboard alone takes out the cabinet on either side of a change of type" {
  tab = open_plan(Example.amphitheater.plan())
  tab.focus("Add a cabinet")
  for key in "tab 1 3 tab enter".words() { tab.press(key) }
  expect types(tab) == "aaaaaaaaaaaabbb"
  expect pinned(tab) == "2° 2° 2° 2° 2° 2° 2° 2° 2° 2° 2° 4° 2° 2°"
  expect figures(tab)[0] == "±3.33 dB" and figures(tab)[2] == "88.5 dB"
  for key in "ctrl+z shift+tab up tab enter".words() { tab.press(key) }
  expect types(tab) == "aaaaaaaaaaabbbb"
  expect pinned(tab) == "2° 2° 2° 2° 2° 2° 2° 2° 2° 2° 4° 2° 2° 2°"
  expect figures(tab)[0] == "±3.08 dB" and figures(tab)[2] == "88.3 dB"
}

test "taking out a cabinet ends a search, or takes away its offer" {
  tab = open_plan(Example.square.plan())
  tab.click("Propose angles")
  awaited = each("Stop", "Use these angles")
  expect becomes_true(10s, () => tab.is_visible(awaited))
  take_out_number(tab, 4)
  wait(1s)
  expect buttons(tab) == ["Propose angles"] and pinned(tab) == "2° 2° 4° 2° 2° 2°"
  expect figures(tab)[..3] == ["±2.17 dB", "97.8 dB", "84.3 dB"]
}

test "the only cabinet can't be taken out" {
  tab = open_plan(Example.square.plan())
  for _ in 0..7 { take_out_number(tab, 1) }
  expect types(tab) == "c" and tab.is_disabled("Take out cabinet 1")
  expect tab.is_disabled("Remove the bottom cabinet")
  tab.click("Pinning sheet")
  expect column(tab, :pin) == ["frame"]
}

test "if no pin has the two angles' sum, the page says so and changes nothing but the chain" {
  (number, news, hinges) = each(
    (8, "5°, since there's no pin for 6°.", "0° 0° 0° 0° 0° 2° 5° 7.5° 10° 10°"),
    (11, "10°, since there's no pin for 20°.", "0° 0° 0° 0° 0° 2° 3° 3° 7.5° 10°"),
  )

  var plan = j_festival()
  plan.rig.gain = -2
  tab = open_plan(plan)
  take_out_number(tab, number)
  expect tab.is_visible("Took out cabinet {number}. The new hinge is at {news}")
  expect pinned(tab) == hinges
  plan.rig.chain.take_out(number - 1)
  expect saved(tab) == plan
}

test "the number that's shown is the one that goes, as another tab changes the chain" {
  tab = open_plan(j_festival())
  tab.type("Cabinet to take out", "12")
  other = open_tab("/")
  for _ in 0..3 { other.click("Remove the bottom cabinet") }
  expect tab.value("Cabinet to take out") == "9" and tab.is_visible("Take out cabinet 9")
  other.click("Undo")
  expect tab.value("Cabinet to take out") == "10"
  tab.click("Take out cabinet 10")
  expect types(other) == "aaaaaaaaa" and pinned(other) == "0° 0° 0° 0° 0° 2° 3° 3°"
}

test "a finger takes one of 24 cabinets out on a phone, where a long name still fits" {
  var plan = Example.festival.plan()
  for _ in 0..12 { plan.rig.chain.add_cabinet() }
  plan.rig.models[1].name = "Down fill ".repeat(20)
  tab = open_plan(plan)
  tab.resize(320, 740)
  tab.type("Cabinet to take out", "22")
  (choice, button) =
    (tab.bounding_box("Cabinet to take out"), tab.bounding_box("Take out cabinet 22"))
  expect choice.x + choice.width < button.x and button.x + button.width < 320.0
  expect not tab.overflows_horizontally(css(".settings"))
  tab.tap("Take out cabinet 22")
  expect tab.is_visible("23 cabinets")
  expect tab.is_visible("Took out cabinet 22. The new hinge is at 5°, since there's no pin for 6°.")
}
