// The buttons that proposal_bar.stet shows when the search has nothing to offer.
import test_tabs
import ../pages {
  buttons, enter, figures, open_plan, open_with_limit, pinned, said, saved, search, suggested,
}
import ../rules/coverage { Coverage }
import ../rules/examples { Example }
import ../rules/plan { Plan }
import ../rules/rig { Gain, Loudness }
import ../rules/samples { sample_plan, small_rig }

with test_tabs

fn one_pin_wanting(level: Loudness) -> Plan {
  var plan = Plan { ..Example.festival.plan(), wanted_level: level }
  plan.rig.chain.set_pins([3])
  plan
}

// Without a wanted level

test "a quieter but less even curve can't be used" {
  tab = open_with_limit(75)
  search(tab)
  expect said(tab)[1] == "The search ended at ±7.84 dB, so your angles stay."
  expect buttons(tab) == ["Turn down 3.6 dB and retry", "Keep mine"]
}

test "if no curve keeps the fence limit, turning down does" {
  tab = open_with_limit(50)
  search(tab)
  expect said(tab)[0] == "No curve was found that keeps every limit."
  expect said(tab)[2].starts_with("The limits are 50.0 dB at the fence, an average at most 3.0 dB")
  expect not tab.is_visible("Use these angles")
  search(tab, button: "Turn down 28.6 dB and retry")
  expect tab.is_visible("Just within the limit") and pinned(tab) == "1° 2° 5°"
}

test "turning down is offered in place of a curve that throws the crowd's sound away" {
  tab = open_plan(small_rig())
  expect figures(tab)[..3] == ["±5.88 dB", "90.7 dB", "77.8 dB"]
  search(tab)
  expect buttons(tab) == ["Turn down 2.8 dB and retry", "Keep mine"]
  expect said(tab) == [
    "Nothing more even was found within the limits.",
    "The search ended at ±7.21 dB, so your angles stay.",
    "The limits are 75.0 dB at the fence, an average at most 3.0 dB below yours, "
      + "no cabinet that aims backward (past 90.0° down or up), "
      + "and a chain that's at least 2.5 m up or no lower than yours.",
  ]
  expect saved(tab) == small_rig() and tab.is_disabled("Undo")
}

test "turning down starts from the gain that's set" {
  var plan = Plan { ..sample_plan(), fence_limit: 50 }
  plan.rig.gain = -10
  tab = open_plan(plan)
  search(tab)
  search(tab, button: "Turn down 18.6 dB and retry")
  plan.rig.gain = -28.6
  expect saved(tab) == plan
}

test "turning down is left out if the gain would have to go under -60 dB" {
  set_time_limit(2m)
  (level, fence, offered): (Loudness, Str, List<Text>) = each(
    (120, "89.7 dB", ["Turn down 59.7 dB and retry", "Keep mine"]),
    (121, "90.7 dB", ["Keep mine"]),
  )

  var plan = Plan { ..Example.festival.plan(), fence_limit: 30 }
  plan.rig.models[0].level = level
  tab = open_plan(plan)
  search(tab)
  expect figures(tab)[2] == fence and buttons(tab) == offered
}

// With a wanted level

// With one pin and one hole, there's no other curve to offer.
test "if nothing is found, the gain can be set within the wanted level and the fence limit" {
  set_time_limit(2m)
  (wanted, gain, average, fence): (Loudness, Gain, Str, Str) =
    each((95, -4.4, "95.0 dB", "85.3 dB"), (99, -1.7, "97.7 dB", "88.0 dB"))

  var plan = one_pin_wanting(wanted)
  tab = open_plan(plan)
  tab.click("May change the hole")
  search(tab)
  expect buttons(tab) == ["Set the gain to {gain} dB", "Keep mine"] and saved(tab) == plan
  expect said(tab)[2]
    == "The limits are 88.0 dB at the fence, an average of {wanted} dB, a gain of at most 0.0 dB, "
      + "no cabinet that aims backward (past 90.0° down or up), "
      + "and a chain that's at least 2.5 m up or no lower than yours."
  tab.click("Set the gain to {gain} dB")
  plan.rig.gain = gain
  expect saved(tab) == plan and figures(tab)[1] == average and figures(tab)[2] == fence
}

test "no gain under -60 dB is suggested" {
  set_time_limit(2m)
  tab = open_plan(one_pin_wanting(30))
  tab.click("May change the hole")
  search(tab)
  expect buttons(tab) == ["Keep mine"]
}

test "if the wanted level is out of reach, a retry at the most that was met ends in an offer" {
  set_time_limit(8m)
  before = Plan { ..Example.festival.plan(), fence_limit: 82, wanted_level: 102 }
  tab = open_plan(before)
  search(tab)
  level = suggested(tab)
  expect buttons(tab) == ["Set the gain to -7.7 dB", "Want {level} dB and retry", "Keep mine"]
  expect said(tab)[1] == "This one averages {level} dB, so your angles stay."
  expect level >= 97.5 and saved(tab) == before
  tab.click("Set the gain to -7.7 dB")
  expect figures(tab)[1..3] == ["91.7 dB", "82.0 dB"]
  tab.click("Undo")

  search(tab, button: "Want {level} dB and retry")
  expect saved(tab) == Plan { ..before, wanted_level: level }
  tab.click("Use these angles")
  expect figures(tab)[1] == "{level} dB" and Coverage.of(saved(tab)).fence <= 82
}

test "the highest gain can put a wanted level out of reach, until it's raised" {
  set_time_limit(2m)
  tab = open_plan(Plan { ..Example.square.plan(), fence_limit: 95, wanted_level: 102 })
  search(tab)
  expect said(tab)[0] == "No curve was found that keeps every limit."
  expect buttons(tab) == ["Want {suggested(tab)} dB and retry", "Keep mine"]
  tab.click("Field")
  enter(tab, "Highest gain (dB)", "6")
  search(tab)
  tab.click("Use these angles")
  expect figures(tab)[1] == "102.0 dB" and Coverage.of(saved(tab)).unevenness <= 0.65
}
