import ./field { Height, Mark }
import ./hang { Hang }
import ./rig { Tenths }
import ./samples { mixed_plan, plain_plan, small_rig }
import ./slow_estimate

// By the reference, this is ±8.34 dB, with 72.8 dB at the fence.
fn steep() -> Plan { plain_plan([2, 5, 10], hole: 7) }

// This is ±5.25 dB, with 78.594 dB at the fence.
const gentle = Proposal { hinges: [1, 2, 5], hole: 6 }

test "a more even proposal is adopted, even right at the limit" {
  var plan = Plan { ..steep(), fence_limit: 78.6 }
  expect adopt(edit plan, gentle) == :better
  expect Proposal.of(plan) == gentle
}

test "a more even proposal is refused if it's a shade too loud" {
  var plan = Plan { ..steep(), fence_limit: 78.5 }
  expect adopt(edit plan, gentle) == :too_loud
  expect plan.rig == steep().rig
}

test "a proposal that's only as even, or less, is refused" {
  expect Proposal.of(steep()).verdict(steep()) == :no_more_even
  expect Proposal.of(steep()).verdict(plain_plan([1, 2, 5], hole: 6)) == :no_more_even
}

test "a less even proposal is refused, even if it would bring the fence within its limit" {
  too_loud = Plan { ..plain_plan([1, 2, 5], hole: 6), fence_limit: 75 }
  expect Proposal.of(steep()).verdict(too_loud) == :no_more_even
}

test "a proposal for other hardware doesn't fit" {
  expect Proposal { ..gentle, hinges: [1, 2] }.verdict(steep()) == :does_not_fit
  expect Proposal { ..gentle, hinges: [1, 2, 3] }.verdict(steep()) == :does_not_fit
  expect Proposal { ..gentle, hole: 8 }.verdict(steep()) == :does_not_fit
}

// Unrounded, these cost 2.997 dB and 3.097 dB.
test "a proposal may cost the crowd 3.0 dB on average, and no more" {
  before = Plan { ..small_rig(), fence_limit: 100 }
  var plan = copy before
  expect adopt(edit plan, Proposal { hinges: [2, 2, 4], hole: 9 }) == :too_quiet and plan == before
  expect adopt(edit plan, Proposal { hinges: [2, 2, 5], hole: 9 }) == :better
  expect Proposal.of(plan) == Proposal { hinges: [2, 2, 5], hole: 9 }
}

// The claims go by the rounded figures of the same estimate that the code uses. This judges what's
// adopted by another, unrounded, with the limit set at or next to the proposal's own level.
test "nobody is worse off for a proposal, by the slow estimate" (pins: [Pick; 4], hole: Pick) {
  set_time_limit(120s)
  var before = mixed_plan()
  before.rig.frame.hole = 7
  proposal = Proposal { hinges: pins.map(i => before.rig.chain.pins[i]), hole: hole + 1 }
  tried = proposal.tried_on(before) else panic("the proposal doesn't fit")
  fence = slow_estimate.fence_level(tried)
  gained = slow_estimate.unevenness(before) - slow_estimate.unevenness(tried)
  is_loud_enough = shown_average(before) - shown_average(tried) <= 3
  for tenths in [(fence * 10.0).floor(), (fence * 10.0).ceil()] {
    before.fence_limit = Tenths.units(tenths.to_int_clamped())
    var plan = copy before
    _ = adopt(edit plan, proposal)
    is_within = fence <= F64(before.fence_limit) and is_loud_enough
    if plan != before { expect is_within and gained > 0.0 }
    if is_within and gained > 0.01 { expect Proposal.of(plan) == proposal }
  }
}

fn shown_average(plan: Plan) -> Tenths {
  Tenths.read(slow_estimate.average(plan).to_fixed(1)) else panic("not a level")
}

// Some of these curves cost a shade over 3 dB, and 3.0 dB as the averages are shown.
test "the crowd never loses over 3.0 dB to a proposal, by the slow estimate" {
  set_time_limit(120s)
  before = Plan { ..small_rig(), fence_limit: 100 }
  (average, unevenness) = (shown_average(before), slow_estimate.unevenness(before))
  var has_met_a_shade_over = false
  for hole in 1..=32 {
    for upper in before.rig.chain.pins {
      proposal = Proposal { hinges: [upper, 3, 5], hole }
      tried = proposal.tried_on(before) else panic("the proposal doesn't fit")
      var plan = copy before
      _ = adopt(edit plan, proposal)
      if average - shown_average(tried) > 3 {
        expect plan == before
      } else if slow_estimate.unevenness(tried) < unevenness - 0.01 {
        expect plan == tried
        if slow_estimate.average(before) - slow_estimate.average(tried) > 3.0 {
          has_met_a_shade_over = true
        }
      }
    }
  }

  expect has_met_a_shade_over
}

// The claims trust Plan.clearance, so this measures from the barrier's ground for itself. The hook
// goes up in steps, from where both chains are too low to where neither is.
test "a proposal is refused for its height just when it comes down under 2.5 m" (
  from: [Pick; 4],
  to: [Pick; 4],
  hole: Pick,
  is_sunken: Bool,
) {
  set_time_limit(120s)
  ground: Height = if is_sunken { -1.5 } else { 3 }
  var before = mixed_plan()
  before.field.move(0, Mark(10, ground))
  for i, pick in from { before.rig.chain.bend(i, before.rig.chain.pins[pick]) }
  proposal = Proposal { hinges: to.map(i => before.rig.chain.pins[i]), hole: hole + 1 }
  for tenths in 40..=50 {
    before.rig.hook_height = ground + Tenths.units(tenths)
    tried = proposal.tried_on(before) else panic("the proposal doesn't fit")
    (was, would_be) = (Coverage.of(before), Coverage.of(tried))
    sounds_right = would_be.unevenness < was.unevenness
      and would_be.fence <= before.fence_limit
      and would_be.average >= was.average - 3
    lowest = Hang.of(tried.rig).lowest()
    comes_down = lowest < F64(ground) + 2.5 and lowest < Hang.of(before.rig).lowest()
    var plan = copy before
    _ = adopt(edit plan, proposal)
    expect plan == if sounds_right and not comes_down { tried } else { before }
  }
}

type Pick = Int where 0 <= it <= 5
