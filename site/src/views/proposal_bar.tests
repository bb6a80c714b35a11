// What's offered, and within which limits. The figures for each pinning here were checked with
// reference/model.py. The rest of the bar is tested in adviser.tests, preview.tests and
// ways_out.tests.
import test_tabs { BrowserTab, css, open_tab }
import ../pages {
  buttons, column, drawn, enter, fact, figures, lean, open_plan, open_sample, open_with_limit,
  pinned, said, saved, search, suggested,
}
import ../rules/chain { Angle }
import ../rules/coverage { Coverage }
import ../rules/examples { Example }
import ../rules/field { Mark }
import ../rules/plan { HookRange, Plan }
import ../rules/rig { HookHeight, Loudness }
import ../rules/samples {
  curled_festival, low_rig, plain_plan, sample_plan, tall_festival, tall_square,
}

with test_tabs

// Curled up at 20°, the chain's foot is 1.56 m below its hook. A straighter one hangs lower.
fn open_curled(pin: Angle, hook_height: HookHeight) -> BrowserTab {
  var plan = plain_plan(List.filled(5, pin), hole: 6)
  plan.rig.hook_height = hook_height
  open_plan(plan)
}

fn lowest_corner(tab: BrowserTab) -> F64 {
  tab.click("Pinning sheet")
  height = fact(tab, "Lowest corner")
  tab.click("Close")
  height?.replace(" m", "").to_float() else panic("the sheet has no lowest corner")
}

// How far each cabinet aims from level, up or down, as the sheet shows it.
fn aims_on_sheet(tab: BrowserTab) -> List<F64> {
  tab.click("Pinning sheet")
  aims = column(tab, :aim)
  tab.click("Close")
  aims.map(aim => aim.replace("level", "0").cut_text("°").0.to_float() else panic("not an aim"))
}

// Using an offer

test "a proposal is only previewed until it's used, and can then be undone" {
  tab = open_sample()
  search(tab)
  expect said(tab)
    == ["More even: ±0.55 dB, with 87.6 dB at the fence.", "0° 0° 20° on hole 4, averaging 93.2 dB"]
  expect pinned(tab) == "1° 2° 5°"
  expect drawn(tab, ".proposed circle", "cy") == 86 and tab.count(css(".ghost-chain polygon")) == 4
  expect lean(tab, ".ghost-chain polygon:last-child") == "19"

  tab.click("Use these angles")
  expect pinned(tab) == "0° 0° 20°"
  expect figures(tab) == ["±0.55 dB", "93.2 dB", "87.6 dB", "0.8° up"]
  tab.click("Undo")
  expect pinned(tab) == "1° 2° 5°" and tab.is_visible("Hole 6")
}

test "the Festival's offer is what its sheet then has" {
  set_time_limit(2m)
  tab = open_tab("/")
  expect figures(tab)[0] == "±3.55 dB" and figures(tab)[2] == "89.7 dB"
  search(tab)
  angles = "0° 0° 0° 0° 0° 1° 3° 3° 4° 10° 10°"
  expect said(tab) == [
    "More even: ±1.55 dB, with 88.0 dB at the fence.",
    "{angles} on hole 14, averaging 100.7 dB",
  ]
  tab.click("Use these angles")
  tab.click("Pinning sheet")
  expect column(tab, :pin).join(" ") == "frame {angles}" and fact(tab, "Frame tilt") == "5.3° down"
  expect fact(tab, "Load on the hook") == "710.0 kg" and fact(tab, "Lowest corner") == "5.86 m"
}

// The second curve is 3.1 dB below the sample's average, but only 2.0 dB below the first's.
test "a tighter fence limit costs some evenness, and asking again soon finds nothing more" {
  set_time_limit(2m)
  tab = open_with_limit(80)
  for offer in ["±4.44 dB, with 79.2 dB", "±4.37 dB, with 78.9 dB"] {
    search(tab)
    expect said(tab)[0] == "More even: {offer} at the fence."
    tab.click("Use these angles")
  }

  search(tab)
  expect said(tab)[0] == "Nothing more even was found within the limits."
  expect buttons(tab) == ["Keep mine"]
}

test "the hook stays put if it may not move" {
  tab = open_sample()
  tab.click("May change the hole")
  search(tab)
  expect said(tab)[1].starts_with("0° 20° 20° on hole 6")
}

test "with a wanted level the gain is proposed too, and one Undo takes it all back" {
  set_time_limit(2m)
  before = Plan { ..Example.festival.plan(), fence_limit: 85, wanted_level: 97 }
  tab = open_plan(before)
  expect tab.is_visible("2.4 dB over wanted")
  search(tab)
  expect said(tab)[1].ends_with("averaging 97.0 dB")
  expect said(tab)[2..] == ["The gain becomes -3.7 dB."]

  tab.click("Use these angles")
  coverage = Coverage.of(saved(tab))
  expect figures(tab)[1] == "97.0 dB" and coverage.unevenness <= 1.6 and coverage.fence <= 85
  tab.click("Pinning sheet")
  expect fact(tab, "Gain") == "-3.7 dB" and fact(tab, "Wanted level") == "97.0 dB"
  expect fact(tab, "Hook height") == "10.0 m"
  tab.click("Close")
  tab.click("Undo")
  expect saved(tab) == before and tab.is_disabled("Undo")
}

// The room below the chain

test "nothing is offered if every more even curve would bring a low chain further down" {
  tab = open_curled(20, 3)
  search(tab)
  expect said(tab)[0] == "Nothing more even was found within the limits."
  expect buttons(tab) == ["Keep mine"]
}

test "using an offer brings no warning that the offer didn't give" {
  set_time_limit(2m)
  hook_height: HookHeight = each(2.4, 3, 4.9, 5, 10)
  tab = open_curled(if hook_height > 3 { 20 } else { 5 }, hook_height)
  search(tab)
  warned = tab.texts(css(".bar .low"))
  tab.click("Use these angles")
  tab.click("Pinning sheet")
  alerts = tab.texts(css("dialog .alert"))
  expect alerts.size == warned.size
  for i, alert in alerts {
    expect warned[i].contains(alert.cut_text(". ").0.replace("The", "the"))
  }
}

test "a good curve is offered that keeps the chain 2.5 m up, though a lower one is more even" {
  set_time_limit(2m)
  tab = open_plan(low_rig(6.5))
  expect figures(tab)[0] == "±5.14 dB" and lowest_corner(tab) == 2.78
  search(tab)
  expect tab.count(css(".bar .low")) == 0
  tab.click("Use these angles")
  expect lowest_corner(tab) >= 2.5 and Coverage.of(saved(tab)).unevenness <= 3
}

test "a chain that's already too low is offered no lower a curve, with the warning" {
  set_time_limit(2m)
  tab = open_plan(low_rig(6))
  expect figures(tab)[0] == "±5.24 dB" and lowest_corner(tab) == 2.28
  search(tab)
  expect tab.has_text(css(".bar .low"), "With these angles, the chain hangs only 2.3 m above")
  tab.click("Use these angles")
  expect lowest_corner(tab) >= 2.28 and Coverage.of(saved(tab)).unevenness < 5.24
}

// The hook's range

test "with a range the hook's height is proposed too, but not with half of one" {
  set_time_limit(2m)
  tab = open_tab("/")
  tab.click("Rigging")
  enter(tab, "Highest hook height (m)", "13")
  search(tab)
  expect said(tab).size == 2
  tab.click("Use these angles")
  expect saved(tab).rig.hook_height == 10
  tab.click("Undo")

  enter(tab, "Lowest hook height (m)", "7")
  search(tab)
  expect said(tab)[2..] == ["The hook's height becomes 13.0 m."]
  tab.click("Use these angles")
  expect Coverage.of(saved(tab)).unevenness <= 1
  tab.click("Pinning sheet")
  expect fact(tab, "Hook height") == "13.0 m" and fact(tab, "Gain") == "0.0 dB"
}

test "with a wanted level and a range, one offer sets both the gain and the height" {
  set_time_limit(2m)
  hook_range = HookRange { lowest: 7, highest: 13 }
  tab = open_plan(Plan { ..Example.festival.plan(), fence_limit: 82, wanted_level: 98, hook_range })
  search(tab)
  expect said(tab) == [
    "More even: ±2.53 dB, with 82.0 dB at the fence.",
    "0° 0° 0° 0.5° 0.5° 1° 3° 5° 10° 10° 10° on hole 18, averaging 98.0 dB",
    "The gain becomes -1.2 dB.",
    "The hook's height becomes 13.0 m.",
  ]
}

test "the hook is brought into its range, though my angles would hang too low there" {
  set_time_limit(2m)
  tab = open_plan(Plan { ..low_rig(6.5), hook_range: HookRange { lowest: 5, highest: 6 } })
  search(tab)
  tab.click("Use these angles")
  expect 5 <= saved(tab).rig.hook_height <= 6
  expect lowest_corner(tab) >= 2.5 and Coverage.of(saved(tab)).unevenness <= 4
}

test "a range is measured as the hook's height is, and the offer gives the sheet's height too" {
  set_time_limit(2m)
  var plan = Plan { ..plain_plan([1, 2, 5]), hook_range: HookRange { lowest: 12, highest: 12 } }
  plan.field.move(0, Mark(10, 3))
  tab = open_plan(plan)
  search(tab)
  expect said(tab)[2] == "The hook's height becomes 12.0 m, which is 9.0 m above the ground."
}

test "nothing is offered in a range that's too low for any curve, and the range is named" {
  set_time_limit(2m)
  plan = Plan { ..sample_plan(), hook_range: HookRange { lowest: 2, highest: 3 } }
  tab = open_plan(plan)
  search(tab)
  expect said(tab)[1] == "This one hangs too low, so your angles stay."
  expect said(tab)[2]
    == "The limits are 100.0 dB at the fence, an average at most 3.0 dB below yours, "
      + "a hook height from 2.0 to 3.0 m, no cabinet that aims backward (past 90.0° down or up), "
      + "and a chain that's at least 2.5 m up or no lower than yours."
  expect buttons(tab) == ["Keep mine"] and saved(tab) == plan
}

// Aiming backward

test "a long chain is offered a good curve that doesn't curl back at the stage" {
  set_time_limit(2m)
  (plan, unevenness, to_beat) = each((tall_square(), "2.29", 2.29), (tall_festival(), "2.94", 1.5))
  tab = open_plan(plan)
  expect figures(tab)[0] == "±{unevenness} dB"
  search(tab)
  tab.click("Use these angles")
  expect aims_on_sheet(tab).size == 24 and aims_on_sheet(tab).filter(aim => aim > 90.0) == []
  expect F64(Coverage.of(saved(tab)).unevenness) < to_beat
}

test "a backward start leads to nearly as even a curve as the Festival's own does" {
  set_time_limit(2m)
  tab = open_plan(curled_festival(32))
  search(tab)
  expect said(tab)[0] == "More even: ±1.57 dB, with 88.0 dB at the fence."
  expect said(tab)[1].starts_with("0° 0° 0° 0° 0.5° 1° 2° 4° 4° 10° 10° on hole 14,")
}

test "my own backward curve is offered a way out, with or without a retry" {
  set_time_limit(8m)
  wanted_level: Loudness? = each(none, some(110))
  tab = open_plan(Plan { ..curled_festival(32), wanted_level })
  search(tab)
  if wanted_level is not none { search(tab, button: "Want {suggested(tab)} dB and retry") }
  tab.click("Use these angles")
  expect aims_on_sheet(tab).all(aim => aim <= 90.0) and tab.count(css("main .alert")) == 0
}

// Ten hinges of 20° turn by more than a half circle, so no hole keeps both ends forward.
test "nothing is offered if every curve aims backward, and that limit is named" {
  set_time_limit(2m)
  var plan = Plan { ..plain_plan(List.filled(10, 20), hole: 7), wanted_level: each(none, some(80)) }
  plan.rig.chain.set_pins([20])
  tab = open_plan(plan)
  search(tab)
  expect said(tab)[1] == "This one aims a cabinet backward, so your angles stay."
  expect said(tab)[2].contains("no cabinet that aims backward (past 90.0° down or up)")
  expect buttons(tab).filter(it => not it.starts_with("Set the gain")) == ["Keep mine"]
}
