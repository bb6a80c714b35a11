import ./examples { Example }
import ./rig { Loudness }
import ./samples { j_at }

// At a gain of 0.0, the Festival averages 99.4 dB, with 89.7 dB at the fence.
fn festival(fence_limit: Loudness, wanted: Loudness, highest_gain: Gain = 0) -> Plan {
  Plan { ..Example.festival.plan(), fence_limit, wanted_level: wanted, highest_gain }
}

fn cut_for(fence_limit: Loudness, highest_gain: Gain = 0) -> Cut? {
  plan = Plan { ..Example.festival.plan(), fence_limit, highest_gain }
  cut_to_make(plan, Coverage.of(plan))
}

test "the cut is what the fence is over its limit by, whatever the highest gain" {
  expect cut_for(89.7) is none
  expect cut_for(89.6) == Cut { decibels: 0.1, gain: -0.1 }
  expect cut_for(84, highest_gain: -20) == Cut { decibels: 5.7, gain: -5.7 }
}

test "the gain to set is held down by whichever limit is nearest" {
  expect gain_to_set(festival(82, 102)) == -7.7
  expect gain_to_set(festival(88, 95)) == -4.4
  expect gain_to_set(festival(100, 110, highest_gain: 6)) == 6
  expect gain_to_set(festival(100, 102, highest_gain: 6)) == 2.6
}

test "there's no gain to set if it's set already, or is under -60 dB" {
  expect gain_to_set(festival(100, 102)) is none
  expect gain_to_set(festival(88, 39.4)) == -60
  expect gain_to_set(festival(88, 39.3)) is none
}

// Within a fence limit of 85 dB, the Festival's own angles can give 94.7 dB.
test "a level is suggested only if it's under the wanted one, and more than my angles can give" {
  expect level_to_want(festival(85, 97.1), j_at(-3.7)) == 97
  expect level_to_want(festival(85, 97), j_at(-3.7)) is none
  expect level_to_want(festival(85, 102), j_at(-5.9)) == 94.8
  expect level_to_want(festival(85, 102), j_at(-6)) is none
}

test "nor is one suggested for a hang that would break another rule there" {
  expect level_to_want(festival(84.7, 102), j_at(-3.7)) is none
  expect level_to_want(festival(85, 102, highest_gain: -3.8), j_at(-3.7)) is none
}
