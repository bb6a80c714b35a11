import json
import test_tabs { BrowserTab, css }
import ../pages { column, enter, fact, open_plan, open_sample }
import ../rules/chain { Angle, Chain, Degrees, Kind }
import ../rules/examples { Example }
import ../rules/field { Mark }
import ../rules/plan { Plan }
import ../rules/rig { Frame, Gain, HookHeight, Rig, Tenths }
import ../rules/samples { AnyPlan, curled_festival, mixed_plan, plain_plan, sample_plan }

with test_tabs

test "the sheet has the reference's figures, from top to bottom" {
  var plan = sample_plan()
  plan.rig.models[2].name = "Fill"
  plan.rig.chain.set_kind(3, :c)
  tab = open_plan(plan)
  tab.click("Pinning sheet")
  expect column(tab, :number) == ["1", "2", "3", "4"]
  expect column(tab, :cabinet) == ["A · Box", "A · Box", "A · Box", "C · Fill"]
  expect column(tab, :pin) == ["frame", "1°", "2°", "5°"]
  expect column(tab, :aim) == ["14.2° down", "15.2° down", "17.2° down", "22.2° down"]
  expect column(tab, :height) == ["9.57 m", "9.18 m", "8.80 m", "8.42 m"]
  facts = tab.texts(css(".facts dd"))
  expect facts[..5] == ["6 from the front", "10.0 m", "14.2° down", "250.0 kg", "8.23 m"]
  expect facts[5..] == ["0.0 dB", "95.6 ±5.25 dB", "78.6 dB", "100.0 dB"]
  expect tab.texts(css("dialog .tag text")) == ["1°", "2°", "5°"]
  expect tab.count(css(".alert")) == 0
}

test "the sheet of a mixed chain has the reference's figures" {
  tab = open_plan(mixed_plan())
  tab.click("Pinning sheet")
  expect column(tab, :cabinet) == ["B · Mid", "A · Long", "A · Long", "C · Fill", "B · Mid"]
  expect column(tab, :pin) == ["frame", "1°", "2°", "10°", "5°"]
  expect column(tab, :aim) == ["4.6° down", "5.6° down", "7.6° down", "17.6° down", "22.6° down"]
  expect column(tab, :height) == ["9.67 m", "9.25 m", "8.75 m", "8.41 m", "8.15 m"]
  facts = tab.texts(css(".facts dd"))
  expect facts[..5] == ["5 from the front", "10.0 m", "4.6° down", "315.0 kg", "7.99 m"]
  expect facts[5..] == ["0.0 dB", "96.4 ±0.93 dB", "86.7 dB", "100.0 dB"]
}

test "any chain's sheet shows each cabinet once, with exactly its pin" (sample: AnyPlan) {
  set_time_limit(5m)
  plan = sample.plan()
  chain = plan.rig.chain
  tab = open_plan(plan)
  tab.click("Pinning sheet")
  expect column(tab, :number) == List.filled_by(chain.cabinets.size, i => "{i + 1}")
  expect column(tab, :cabinet).map(text => text[0]) == chain.cabinets.map(kind => "ABC"[Int(kind)])
  pins = column(tab, :pin)
  expect pins[0] == "frame" and pins[1..] == tab.texts(css("dialog .tag text"))
  for i, hinge in chain.hinges { expect Degrees.read(pins[i + 1].replace("°", "")) == hinge }
}

test "the longest chain is listed whole, and its rows can't be sorted" {
  straight: [Angle; 23] = [0; 23]
  tab = open_plan(plain_plan(straight))
  tab.click("Pinning sheet")
  expect column(tab, :number) == List.filled_by(24, i => "{i + 1}")
  expect tab.count(css("dialog thead button")) == 0
}

test "the sheet follows a change, and is all that's printed, open or not" {
  tab = open_sample()
  tab.click("Pinning sheet")
  tab.click("Close")
  tab.press_in("Hinge above cabinet 4", "left")
  if each(true, false) { tab.click("Pinning sheet") }
  expect tab.is_visible("The field")
  tab.set_printing(true)
  expect column(tab, :pin) == ["frame", "1°", "2°", "10°"]
  expect not tab.is_visible("The field")
}

// Five cabinets and the frame hang 2.12 m below the hook.
test "a chain that's too loud or too low is flagged" {
  var plan = Plan { ..plain_plan([0, 0, 0, 0]), fence_limit: 50 }
  plan.rig.hook_height = 4
  tab = open_plan(plan)
  tab.click("Pinning sheet")
  expect tab.texts(css("dialog .alert")) == [
    "This hang is over the fence limit.",
    "The chain hangs only 1.9 m above the ground. Raise the hook, or take off a cabinet.",
  ]

  plan.rig.hook_height = 2
  expect open_plan(plan).has_text(css("main .alert"), "The chain reaches the ground.")
}

fn backward_warnings(tab: BrowserTab, within: Str) -> List<Text> {
  tab.texts(css("{within} .alert")).filter(it => it.contains("backward")).map(it => it.cut(',').0)
}

test "the page and the paper name the first cabinet that's bent backward by hand" {
  (hole, number, aim, warnings): (Int, Int, Str, List<Text>) = each(
    (15, 12, "88.9° down", []),
    (16, 12, "90.5° down", ["Cabinet 12 aims backward"]),
    (32, 10, "97.6° down", ["Cabinet 10 aims backward"]),
  )

  tab = open_plan(curled_festival(12))
  tab.click("Rigging")
  tab.type("In hole", "{hole}")
  expect backward_warnings(tab, "main") == warnings
  tab.set_printing(true)
  expect column(tab, :aim)[number - 1] == aim
  expect backward_warnings(tab, ".pinning-sheet") == warnings
}

test "the warnings come in order, and only the sheet has the one for the fence" {
  var plan = Plan { ..curled_festival(32), fence_limit: 60 }
  plan.rig.hook_height = 4
  tab = open_plan(plan)
  of_the_chain: List<Text> = [
    "The chain hangs only 1.8 m above the ground. Raise the hook, or take off a cabinet.",
    "Cabinet 10 aims backward, at 97.6° down. Straighten the chain, or use another hole.",
  ]

  expect tab.texts(css("main .alert")) == of_the_chain
  tab.click("Pinning sheet")
  expect tab.texts(css("dialog .alert")) == ["This hang is over the fence limit."] + of_the_chain
}

test "a cabinet that's tipped up past 90° aims backward too" {
  var plan = Example.festival.plan()
  for _ in 0..12 { plan.rig.chain.add_cabinet() }
  plan.rig.chain.set_pins([0, 20])
  for i in 0..23 {
    plan.rig.chain.bend(i, if i < 10 { 20 } else { 0 })
  }

  plan.rig.frame.hook_at(1)
  tab = open_plan(plan)
  warning = "Cabinet 1 aims backward, at 116.7° up. Straighten the chain, or use another hole."
  expect tab.texts(css("main .alert")) == [warning]
  tab.click("Pinning sheet")
  expect tab.texts(css("dialog .alert")).has(warning)
}

// The chain's foot is 7.88 m up, and the ground below it is as high as the barrier's.
test "the room below the chain is measured from the ground, and not from zero" {
  var plan = plain_plan([0, 0, 0, 0])
  plan.field.move(0, Mark(10, 5.3))
  expect open_plan(plan).count(css("main .alert")) == 0
  plan.field.move(0, Mark(10, 5.5))
  expect open_plan(plan).has_text(css("main .alert"), "The chain hangs only 2.4 m above")
}

// At full gain this hang leaves 78.6 dB at the fence.
test "a hang that's only within the limit once it's turned down says so on its sheet" {
  var plan = Plan { ..sample_plan(), fence_limit: 70 }
  plan.rig.gain = -8.6
  tab = open_plan(plan)
  tab.click("Pinning sheet")
  expect fact(tab, "At the fence") == "70.0 dB"
  expect fact(tab, "Gain") == "-8.6 dB"
}

test "the sheet lists the wanted level, until that's emptied" {
  tab = open_plan(Plan { ..sample_plan(), wanted_level: 97 })
  tab.click("Pinning sheet")
  expect fact(tab, "Wanted level") == "97.0 dB" and fact(tab, "In the field") == "95.6 ±5.25 dB"
  tab.click("Close")
  tab.click("Field")
  enter(tab, "Wanted level (dB)", "")
  tab.click("Pinning sheet")
  expect fact(tab, "Wanted level") is none
}

fn amount(tab: BrowserTab, name: Str) -> Tenths? { Tenths.read((try fact(tab, name)).cut(' ').0) }

// The crew brings the plan's hardware, and knows nothing else but what's on the sheet. It
// measures up from the ground below the hook, which is level with the barrier.
fn rigged_from_sheet(tab: BrowserTab, plan: Plan) -> Rig? {
  (frame, pins) = (plan.rig.frame, plan.rig.chain.pins)
  kinds = column(tab, :cabinet)
    .filter_map(text => Kind.all.first_where(it => text.starts_with(it.letter)))
  hinges = column(tab, :pin).filter_map(text => Angle.of(try Degrees.read(text.replace("°", ""))))
  Rig {
    models: plan.rig.models,
    chain: Chain.of(pins, kinds, hinges),
    frame: Frame { ..frame, hole: (try amount(tab, "Hook in hole")).units / 10 },
    hook_height: try HookHeight.of(plan.field.barrier().height + (try amount(tab, "Hook height"))),
    gain: try Gain.of(amount(tab, "Gain") else 0),
  }
}

test "a crew that has only the sheet sets up the rig that was estimated" (sample: AnyPlan) {
  set_time_limit(5m)
  plan = sample.plan()
  tab = open_plan(plan)
  tab.click("Pinning sheet")
  expect rigged_from_sheet(tab, plan) == plan.rig
}

test "the sheet's heights are above the ground that the crew stands on" {
  var plan = plain_plan([0, 0])
  plan.field.move(0, Mark(10, 3))
  tab = open_plan(plan)
  tab.click("Pinning sheet")
  expect fact(tab, "Hook height") == "7.0 m" and fact(tab, "Lowest corner") == "5.68 m"
  expect column(tab, :height) == ["6.68 m", "6.28 m", "5.88 m"]
}

test "the sheet is the same wherever the drawing has its zero" {
  lift: Tenths = each(-8, -0.1, 0.1, 2.5, 30)
  var lifted = mixed_plan()
  lifted.rig.hook_height += lift
  for i, mark in mixed_plan().field.marks {
    lifted.field.move(i, Mark(mark.distance, mark.height + lift))
  }

  expect sheet_of(lifted) == sheet_of(mixed_plan())
}

fn sheet_of(plan: Plan) -> List<Text> {
  tab = open_plan(plan)
  tab.click("Pinning sheet")
  tab.texts(css("dialog .facts dd, dialog tbody tr"))
}

// An A4 page has about 700 pixels between its margins.
test "a long part number doesn't push the pins out of their column" {
  var plan = plain_plan([1, 2, 5])
  plan.rig.models[0].name = "LongThrow_2x12in_120deg_Touring_WeatherResistant_Mk2_Black"
  tab = open_plan(plan)
  tab.resize(700, 1000)
  tab.set_printing(true)
  pins = tab.bounding_boxes(css(".pinning-sheet tbody td:nth-child(3)"))
  picture = tab.bounding_box(css(".pinning-sheet svg.drawing"))
  expect pins.size == 4 and pins.all(pin => pin.x + pin.width <= picture.x)
}

test "whatever is typed, the whole sheet fits the paper, a phone and a desk's screen" {
  set_time_limit(2m)
  (width, is_printing) = each((700, true), (360, false), (1280, false))
  tab = open_sample()
  tab.resize(width, 1000)
  tab.click("Pinning sheet")
  tab.set_printing(is_printing)
  for word in ["", "W", "Wide ", "音", "W".repeat(12), "W".repeat(100)] {
    var plan = plain_plan([19.99, 19.99, 19.99], hole: 1)
    plan.rig.chain.set_pins([19.99])
    (plan.title, plan.rig.models[0].name) = (word.repeat(3), word.repeat(3))
    tab.store(:unsent, "plan", json.encode(plan))

    sheet = tab.bounding_box(css("dialog"))
    picture = tab.bounding_box(css("dialog svg.drawing"))
    expect sheet.x >= 0.0 and sheet.x + sheet.width <= F64(width)
    for box in tab.bounding_boxes(css("dialog :is(h2, dd, td)")) {
      expect box.x + box.width <= sheet.x + sheet.width and not box.overlaps(picture)
    }
  }
}
