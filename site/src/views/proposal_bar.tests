// The figures for each pinning here were checked with reference/model.py.
import test_tabs { BrowserTab, becomes_true, css, open_tab, wait }
import ../pages {
  buttons, column, corners, drawn, enter, fact, figures, hold, lean, open_plan, open_sample, pinned,
  pull, said, saved, search,
}
import ../rules/chain { Angle }
import ../rules/coverage { Coverage }
import ../rules/examples { Example }
import ../rules/field { Mark }
import ../rules/plan { HookRange, Plan }
import ../rules/rig { Gain, HookHeight, Loudness, Tenths }
import ../rules/samples {
  curled_festival, low_rig, plain_plan, sample_plan, small_rig, tall_festival, tall_square,
}

with test_tabs

fn open_with_limit(fence_limit: Loudness) -> BrowserTab {
  open_plan(Plan { ..sample_plan(), fence_limit })
}

test "a proposal is only previewed until it's used, and can then be undone" {
  tab = open_sample()
  search(tab)
  expect said(tab)
    == ["More even: ±0.55 dB, with 87.6 dB at the fence.", "0° 0° 20° on hole 4, averaging 93.2 dB"]
  expect pinned(tab) == "1° 2° 5°"
  expect drawn(tab, ".proposed circle", "cy") == 86 and tab.count(css(".ghost-chain polygon")) == 4
  expect lean(tab, ".ghost-chain polygon:last-child") == "19"

  tab.click("Use these angles")
  expect pinned(tab) == "0° 0° 20°"
  expect figures(tab) == ["±0.55 dB", "93.2 dB", "87.6 dB", "0.8° up"]
  tab.click("Undo")
  expect pinned(tab) == "1° 2° 5°" and tab.is_visible("Hole 6")
}

// The second curve is 3.1 dB below the sample's average, but only 2.0 dB below the first's.
test "a tighter fence limit costs some evenness, and asking again soon finds nothing more" {
  set_time_limit(2m)
  tab = open_with_limit(80)
  for offer in ["±4.44 dB, with 79.2 dB", "±4.37 dB, with 78.9 dB"] {
    search(tab)
    expect said(tab)[0] == "More even: {offer} at the fence."
    tab.click("Use these angles")
  }

  search(tab)
  expect said(tab)[0] == "Nothing more even was found within the limits."
  expect buttons(tab) == ["Keep mine"]
}

test "the hook stays put if it may not move" {
  tab = open_sample()
  tab.click("May change the hole")
  search(tab)
  expect said(tab)[1].starts_with("0° 20° 20° on hole 6")
}

test "a quieter but less even curve can't be used" {
  tab = open_with_limit(75)
  search(tab)
  expect said(tab)[1] == "The search ended at ±7.84 dB, so your angles stay."
  expect buttons(tab) == ["Turn down 3.6 dB and retry", "Keep mine"]
}

test "if no curve keeps the fence limit, turning down does" {
  tab = open_with_limit(50)
  search(tab)
  expect said(tab)[0] == "No curve was found that keeps every limit."
  expect said(tab)[2].starts_with("The limits are 50.0 dB at the fence, an average at most 3.0 dB")
  expect not tab.is_visible("Use these angles")
  search(tab, button: "Turn down 28.6 dB and retry")
  expect tab.is_visible("Just within the limit") and pinned(tab) == "1° 2° 5°"
}

test "turning down is offered in place of a curve that throws the crowd's sound away" {
  tab = open_plan(small_rig())
  expect figures(tab)[..3] == ["±5.88 dB", "90.7 dB", "77.8 dB"]
  search(tab)
  expect buttons(tab) == ["Turn down 2.8 dB and retry", "Keep mine"]
  expect said(tab) == [
    "Nothing more even was found within the limits.",
    "The search ended at ±7.21 dB, so your angles stay.",
    "The limits are 75.0 dB at the fence, an average at most 3.0 dB below yours, "
      + "no cabinet that aims backward (past 90.0° down or up), "
      + "and a chain that's at least 2.5 m up or no lower than yours.",
  ]
  expect saved(tab) == small_rig() and tab.is_disabled("Undo")
}

test "turning down starts from the gain that's set" {
  var plan = Plan { ..sample_plan(), fence_limit: 50 }
  plan.rig.gain = -10
  tab = open_plan(plan)
  search(tab)
  search(tab, button: "Turn down 18.6 dB and retry")
  plan.rig.gain = -28.6
  expect saved(tab) == plan
}

test "a proposal is withdrawn when anything that it was judged by changes" {
  (topic, field, text) = each(
    ("Field", "Fence distance", "60"),
    ("Field", "Gain (dB)", "3"),
    ("Rigging", "Hook height (m)", "12"),
    ("Cabinets", "Spread (°)", "20"),
  )

  tab = open_sample()
  search(tab)
  tab.click(topic)
  expect tab.is_visible("Use these angles")
  enter(tab, field, text)
  expect buttons(tab) == ["Propose angles"] and pinned(tab) == "1° 2° 5°"
}

test "a proposal is withdrawn when the plan changes, even in another tab" {
  tab = open_sample()
  search(tab)
  other = open_tab("/")
  other.click("Field")
  enter(other, "Fence limit (dB)", "80")
  expect buttons(tab) == ["Propose angles"] and tab.count(css(".proposed")) == 0
}

test "a search ends without a proposal if it's stopped, or if the chain changes" {
  tab = open_sample()
  tab.click("Propose angles")
  tab.click(each("Stop", "Add a cabinet"))
  wait(5s)
  expect buttons(tab) == ["Propose angles"]
}

// The keys still work during a drag, so a search can start from its draft.
fn search_while_dragging(tab: BrowserTab, angles: Str) {
  tab.press_in("Propose angles", "enter")
  expect becomes_true(10s, () => tab.is_visible("Use these angles"))
  expect said(tab)[1].starts_with("{angles} on hole 6")
}

// The drag moves the fence away. Where it really is, this proposal leaves 78.9 dB.
test "a proposal for a draft goes with it, since it may be too loud for the plan that's saved" {
  tab = open_with_limit(78.8)
  before = saved(tab)
  hold(tab, [(703.8, 242.6), (768.0, 298.0)])
  search_while_dragging(tab, "10° 20° 20°")
  tab.press("escape")
  tab.pointer_up()
  expect buttons(tab) == ["Propose angles"]
  expect saved(tab) == before and pinned(tab) == "1° 2° 5°" and tab.is_disabled("Undo")
}

// The drag moves the hook to hole 6, where this is the best curve.
test "a proposal that's offered in the middle of a drag is used when its button is pressed" {
  tab = open_plan(plain_plan([0, 0, 20], hole: 4))
  tab.click("May change the hole")
  pull(tab, css("#chain .hook"), -28.0)
  search_while_dragging(tab, "0° 20° 20°")
  tab.press_in("Use these angles", "enter")
  tab.pointer_up()
  expect saved(tab) == plain_plan([0, 20, 20], hole: 6)
  tab.click("Undo")
  expect saved(tab) == plain_plan([0, 0, 20], hole: 6)
  tab.click("Undo")
  expect saved(tab) == plain_plan([0, 0, 20], hole: 4)
}

// Curled up at 20°, the chain's foot is 1.56 m below its hook. A straighter one hangs lower.
fn open_curled(pin: Angle, hook_height: HookHeight) -> BrowserTab {
  var plan = plain_plan(List.filled(5, pin), hole: 6)
  plan.rig.hook_height = hook_height
  open_plan(plan)
}

test "nothing is offered if every more even curve would bring a low chain further down" {
  tab = open_curled(20, 3)
  search(tab)
  expect said(tab)[0] == "Nothing more even was found within the limits."
  expect buttons(tab) == ["Keep mine"]
}

test "using an offer brings no warning that the offer didn't give" {
  set_time_limit(2m)
  hook_height: HookHeight = each(2.4, 3, 4.9, 5, 10)
  tab = open_curled(if hook_height > 3 { 20 } else { 5 }, hook_height)
  search(tab)
  warned = tab.texts(css(".bar .low"))
  tab.click("Use these angles")
  tab.click("Pinning sheet")
  alerts = tab.texts(css("dialog .alert"))
  expect alerts.size == warned.size
  for i, alert in alerts {
    expect warned[i].contains(alert.cut_text(". ").0.replace("The", "the"))
  }
}

fn lowest_corner(tab: BrowserTab) -> F64 {
  tab.click("Pinning sheet")
  height = fact(tab, "Lowest corner")
  tab.click("Close")
  height?.replace(" m", "").to_float() else panic("the sheet has no lowest corner")
}

test "a good curve is offered that keeps the chain 2.5 m up, though a lower one is more even" {
  set_time_limit(2m)
  tab = open_plan(low_rig(6.5))
  expect figures(tab)[0] == "±5.14 dB" and lowest_corner(tab) == 2.78
  search(tab)
  expect tab.count(css(".bar .low")) == 0
  tab.click("Use these angles")
  expect lowest_corner(tab) >= 2.5 and Coverage.of(saved(tab)).unevenness <= 3
}

test "a chain that's already too low is offered no lower a curve, with the warning" {
  set_time_limit(2m)
  tab = open_plan(low_rig(6))
  expect figures(tab)[0] == "±5.24 dB" and lowest_corner(tab) == 2.28
  search(tab)
  expect tab.has_text(css(".bar .low"), "With these angles, the chain hangs only 2.3 m above")
  tab.click("Use these angles")
  expect lowest_corner(tab) >= 2.28 and Coverage.of(saved(tab)).unevenness < 5.24
}

test "with a range the hook's height is proposed too, but not with half of one" {
  set_time_limit(2m)
  tab = open_tab("/")
  tab.click("Rigging")
  enter(tab, "Highest hook height (m)", "13")
  search(tab)
  expect said(tab).size == 2
  tab.click("Use these angles")
  expect saved(tab).rig.hook_height == 10
  tab.click("Undo")

  enter(tab, "Lowest hook height (m)", "7")
  search(tab)
  expect said(tab)[2..] == ["The hook's height becomes 13.0 m."]
  tab.click("Use these angles")
  expect Coverage.of(saved(tab)).unevenness <= 1
  tab.click("Pinning sheet")
  expect fact(tab, "Hook height") == "13.0 m" and fact(tab, "Gain") == "0.0 dB"
}

test "the hook is brought into its range, though my angles would hang too low there" {
  set_time_limit(2m)
  tab = open_plan(Plan { ..low_rig(6.5), hook_range: HookRange { lowest: 5, highest: 6 } })
  search(tab)
  tab.click("Use these angles")
  expect 5 <= saved(tab).rig.hook_height <= 6
  expect lowest_corner(tab) >= 2.5 and Coverage.of(saved(tab)).unevenness <= 4
}

test "a range is measured as the hook's height is, and the offer gives the sheet's height too" {
  set_time_limit(2m)
  var plan = Plan { ..plain_plan([1, 2, 5]), hook_range: HookRange { lowest: 12, highest: 12 } }
  plan.field.move(0, Mark(10, 3))
  tab = open_plan(plan)
  search(tab)
  expect said(tab)[2] == "The hook's height becomes 12.0 m, which is 9.0 m above the ground."
}

test "nothing is offered in a range that's too low for any curve, and the range is named" {
  set_time_limit(2m)
  plan = Plan { ..sample_plan(), hook_range: HookRange { lowest: 2, highest: 3 } }
  tab = open_plan(plan)
  search(tab)
  expect said(tab)[1] == "This one hangs too low, so your angles stay."
  expect said(tab)[2]
    == "The limits are 100.0 dB at the fence, an average at most 3.0 dB below yours, "
      + "a hook height from 2.0 to 3.0 m, no cabinet that aims backward (past 90.0° down or up), "
      + "and a chain that's at least 2.5 m up or no lower than yours."
  expect buttons(tab) == ["Keep mine"] and saved(tab) == plan
}

test "a proposal at another height is drawn there in the field, and stays in the close-up" {
  (height, note): (HookHeight, Str) = each((40, "30.0 m higher"), (6, "4.0 m lower"))
  hook_range = HookRange { lowest: height, highest: height }
  tab = open_plan(Plan { ..sample_plan(), hook_range })
  search(tab)
  expect tab.texts(css(".ghost-note")) == ["The blue chain hangs {note}."]
  expect corners(tab, ".ghost-chain polygon:first-child").all(it => 0.0 < it.y < 580.0)

  // The proposal's tower goes up to the hook's height, by the scale of the one that's 10 m high.
  (foot, top) = tower(tab, "#field > .tower")
  (_, proposed) = tower(tab, ".ghost-tower .tower")
  expect ((foot - proposed) / (foot - top) * 10.0).to_fixed(1) == "{height}" and proposed > 9.0
  tab.click("Keep mine")
  expect tab.count(css(".ghost-tower, .ghost-note")) == 0
}

// Returns where a tower's foot and its hook are drawn.
fn tower(tab: BrowserTab, selector: Str) -> (F64, F64) {
  path = tab.attribute(css(selector), "d") else ""
  numbers = path.words().list().filter_map(word => word.to_float())
  (numbers[1], numbers[2] + 9.0)
}

test "with a wanted level the gain is proposed too, and one Undo takes it all back" {
  set_time_limit(2m)
  before = Plan { ..Example.festival.plan(), fence_limit: 85, wanted_level: 97 }
  tab = open_plan(before)
  expect tab.is_visible("2.4 dB over wanted")
  search(tab)
  expect said(tab)[1].ends_with("averaging 97.0 dB")
  expect said(tab)[2..] == ["The gain becomes -3.7 dB."]

  tab.click("Use these angles")
  coverage = Coverage.of(saved(tab))
  expect figures(tab)[1] == "97.0 dB" and coverage.unevenness <= 1.6 and coverage.fence <= 85
  tab.click("Pinning sheet")
  expect fact(tab, "Gain") == "-3.7 dB" and fact(tab, "Wanted level") == "97.0 dB"
  expect fact(tab, "Hook height") == "10.0 m"
  tab.click("Close")
  tab.click("Undo")
  expect saved(tab) == before and tab.is_disabled("Undo")
}

test "the blue line is the one that the proposal gives once it's used" {
  set_time_limit(2m)
  hook_range = HookRange { lowest: 12, highest: 12 }
  tab = open_plan(Plan { ..sample_plan(), wanted_level: 85, hook_range })
  search(tab)
  (front, back) = (levels(tab, ".proposed")[0], levels(tab, ".proposed")[60])
  tab.click("Use these angles")
  coverage = Coverage.of(saved(tab))
  expect coverage.average == 85 and saved(tab).rig.hook_height == 12
  expect (front - coverage.front()).abs() < 0.05 and (back - coverage.back()).abs() < 0.05
}

// Reads a curve off the chart by its two lines, the wanted 85 dB and the limit of 100 dB.
fn levels(tab: BrowserTab, curve: Str) -> List<F64> {
  (wanted, limit) = (line_height(tab, ".wanted line"), line_height(tab, ".limit-line"))
  corners(tab, "{curve} polyline").map(it => 85.0 + 15.0 * (it.y - wanted) / (limit - wanted))
}

fn line_height(tab: BrowserTab, line: Str) -> F64 {
  tab.attribute(css(line), "y1")?.to_float() else panic("the line isn't drawn")
}

// With one pin and one hole, there's no other curve to offer.
test "if nothing is found, the gain can be set within the wanted level and the fence limit" {
  set_time_limit(2m)
  (wanted, gain, average, fence): (Loudness, Gain, Str, Str) =
    each((95, -4.4, "95.0 dB", "85.3 dB"), (99, -1.7, "97.7 dB", "88.0 dB"))

  var plan = one_pin_wanting(wanted)
  tab = open_plan(plan)
  tab.click("May change the hole")
  search(tab)
  expect buttons(tab) == ["Set the gain to {gain} dB", "Keep mine"] and saved(tab) == plan
  expect said(tab)[2]
    == "The limits are 88.0 dB at the fence, an average of {wanted} dB, a gain of at most 0.0 dB, "
      + "no cabinet that aims backward (past 90.0° down or up), "
      + "and a chain that's at least 2.5 m up or no lower than yours."
  tab.click("Set the gain to {gain} dB")
  plan.rig.gain = gain
  expect saved(tab) == plan and figures(tab)[1] == average and figures(tab)[2] == fence
}

test "no gain under -60 dB is suggested" {
  set_time_limit(2m)
  tab = open_plan(one_pin_wanting(30))
  tab.click("May change the hole")
  search(tab)
  expect buttons(tab) == ["Keep mine"]
}

fn one_pin_wanting(level: Loudness) -> Plan {
  var plan = Plan { ..Example.festival.plan(), wanted_level: level }
  plan.rig.chain.set_pins([3])
  plan
}

// Returns the level that the "Want" button names.
fn suggested(tab: BrowserTab) -> Loudness {
  label = buttons(tab).first_where(it => it.starts_with("Want ")) else panic("there's no button")
  Tenths.read(label.words().list()[1]) else panic("it names no level")
}

test "if the wanted level is out of reach, a retry at the most that was met ends in an offer" {
  set_time_limit(8m)
  before = Plan { ..Example.festival.plan(), fence_limit: 82, wanted_level: 102 }
  tab = open_plan(before)
  search(tab)
  level = suggested(tab)
  expect buttons(tab) == ["Set the gain to -7.7 dB", "Want {level} dB and retry", "Keep mine"]
  expect said(tab)[1] == "This one averages {level} dB, so your angles stay."
  expect level >= 97.5 and saved(tab) == before
  tab.click("Set the gain to -7.7 dB")
  expect figures(tab)[1..3] == ["91.7 dB", "82.0 dB"]
  tab.click("Undo")

  search(tab, button: "Want {level} dB and retry")
  expect saved(tab) == Plan { ..before, wanted_level: level }
  tab.click("Use these angles")
  expect figures(tab)[1] == "{level} dB" and Coverage.of(saved(tab)).fence <= 82
}

test "the highest gain can put a wanted level out of reach, until it's raised" {
  set_time_limit(2m)
  tab = open_plan(Plan { ..Example.square.plan(), fence_limit: 95, wanted_level: 102 })
  search(tab)
  expect said(tab)[0] == "No curve was found that keeps every limit."
  expect buttons(tab) == ["Want {suggested(tab)} dB and retry", "Keep mine"]
  tab.click("Field")
  enter(tab, "Highest gain (dB)", "6")
  search(tab)
  tab.click("Use these angles")
  expect figures(tab)[1] == "102.0 dB" and Coverage.of(saved(tab)).unevenness <= 0.65
}

test "an outcome that changed the hole doesn't come back once the hole may not change" {
  tab = open_sample()
  search(tab)
  tab.click("Add a cabinet")
  tab.click("May change the hole")
  tab.click("Undo")
  expect buttons(tab) == ["Propose angles"]
}

// How far each cabinet aims from level, up or down, as the sheet shows it.
fn aims_on_sheet(tab: BrowserTab) -> List<F64> {
  tab.click("Pinning sheet")
  aims = column(tab, :aim)
  tab.click("Close")
  aims.map(aim => aim.replace("level", "0").cut_text("°").0.to_float() else panic("not an aim"))
}

test "a long chain is offered a good curve that doesn't curl back at the stage" {
  set_time_limit(2m)
  (plan, unevenness, to_beat) = each((tall_square(), "2.29", 2.29), (tall_festival(), "2.94", 1.5))
  tab = open_plan(plan)
  expect figures(tab)[0] == "±{unevenness} dB"
  search(tab)
  tab.click("Use these angles")
  expect aims_on_sheet(tab).size == 24 and aims_on_sheet(tab).filter(aim => aim > 90.0) == []
  expect F64(Coverage.of(saved(tab)).unevenness) < to_beat
}

test "my own backward curve is offered a way out, with or without a retry" {
  set_time_limit(2m)
  wanted_level: Loudness? = each(none, some(110))
  tab = open_plan(Plan { ..curled_festival(32), wanted_level })
  search(tab)
  if wanted_level is not none { search(tab, button: "Want {suggested(tab)} dB and retry") }
  tab.click("Use these angles")
  expect aims_on_sheet(tab).all(aim => aim <= 90.0) and tab.count(css("main .alert")) == 0
}

// Ten hinges of 20° turn by more than a half circle, so no hole keeps both ends forward.
test "nothing is offered if every curve aims backward, and that limit is named" {
  set_time_limit(2m)
  var plan = Plan { ..plain_plan(List.filled(10, 20), hole: 7), wanted_level: each(none, some(80)) }
  plan.rig.chain.set_pins([20])
  tab = open_plan(plan)
  search(tab)
  expect said(tab)[1] == "This one aims a cabinet backward, so your angles stay."
  expect said(tab)[2].contains("no cabinet that aims backward (past 90.0° down or up)")
  expect buttons(tab).filter(it => not it.starts_with("Set the gain")) == ["Keep mine"]
}
