import ./examples { Example }
import ./field { Height, Mark }
import ./hang { Hang }
import ./plan { HookRange }
import ./rig { Loudness }
import ./samples {
  curled_festival, j_at, low_rig, mixed_plan, pinning, plain_plan, sample_plan, small_rig, tried,
}
import ./slow_estimate

// By the reference, this is ±8.34 dB, with 72.8 dB at the fence.
fn steep() -> Plan { plain_plan([2, 5, 10], hole: 7) }

// This is ±5.25 dB, with 78.594 dB at the fence.
const gentle = Proposal { hinges: [1, 2, 5], hole: 6, hook_height: 10, gain: 0 }

fn wanting_97() -> Plan {
  Plan { ..Example.festival.plan(), fence_limit: 85, wanted_level: 97 }
}

// The place of a pin among a plain rig's six, or of one of its first six holes.
type Pick = Int where 0 <= it <= 5

fn shown_average(plan: Plan) -> Tenths {
  Tenths.read(slow_estimate.average(plan).to_fixed(1)) else panic("not a level")
}

// Checks that the plan becomes the proposal's if that's taken, and otherwise stays as it is.
fn put_to_rule(proposal: Proposal, before: Plan) -> Verdict {
  var plan = copy before
  verdict = adopt(edit plan, proposal)
  if verdict == :better {
    expect plan == tried(proposal, before) and Proposal.of(plan) == proposal
  } else {
    expect plan == before
  }

  verdict
}

test "a more even proposal is adopted, even right at the limit" {
  expect put_to_rule(gentle, Plan { ..steep(), fence_limit: 78.6 }) == :better
}

test "a more even proposal is refused if it's a shade too loud" {
  expect put_to_rule(gentle, Plan { ..steep(), fence_limit: 78.5 }) == :too_loud
}

test "a proposal that's only as even, or less, is refused" {
  expect Proposal.of(steep()).verdict(steep()) == :no_more_even
  expect Proposal.of(steep()).verdict(sample_plan()) == :no_more_even
}

test "a less even proposal is refused, even if it would bring the fence within its limit" {
  too_loud = Plan { ..sample_plan(), fence_limit: 75 }
  expect Proposal.of(steep()).verdict(too_loud) == :no_more_even
}

test "a proposal for other hardware doesn't fit" {
  expect Proposal { ..gentle, hinges: [1, 2] }.verdict(steep()) == :does_not_fit
  expect Proposal { ..gentle, hinges: [1, 2, 3] }.verdict(steep()) == :does_not_fit
  expect Proposal { ..gentle, hole: 8 }.verdict(steep()) == :does_not_fit
}

// Unrounded, these cost 2.997 dB and 3.097 dB.
test "a proposal may cost the crowd 3.0 dB on average, and no more" {
  before = Plan { ..small_rig(), fence_limit: 100 }
  expect put_to_rule(pinning(before, [2, 2, 4], 9), before) == :too_quiet
  expect put_to_rule(pinning(before, [2, 2, 5], 9), before) == :better
}

// The claims go by the rounded figures of the same estimate that the code uses. This judges what's
// adopted by another, unrounded, with the limit set at or next to the proposal's own level.
test "nobody is worse off for a proposal, by the slow estimate" (pins: [Pick; 4], hole: Pick) {
  set_time_limit(120s)
  var before = mixed_plan()
  before.rig.frame.hole = 7
  proposal = pinning(before, pins.map(i => before.rig.chain.pins[i]), hole + 1)
  after = tried(proposal, before)
  fence = slow_estimate.fence_level(after)
  gained = slow_estimate.unevenness(before) - slow_estimate.unevenness(after)
  is_loud_enough = shown_average(before) - shown_average(after) <= 3
  for tenths in [(fence * 10.0).floor(), (fence * 10.0).ceil()] {
    before.fence_limit = Tenths.units(tenths.to_int_clamped())
    is_within = fence <= F64(before.fence_limit) and is_loud_enough
    is_taken = put_to_rule(proposal, before) == :better
    if is_taken { expect is_within and gained > 0.0 }
    if is_within and gained > 0.01 { expect is_taken }
  }
}

// Some of these curves cost a shade over 3 dB, and 3.0 dB as the averages are shown.
test "the crowd never loses over 3.0 dB to a proposal, by the slow estimate" {
  set_time_limit(120s)
  before = Plan { ..small_rig(), fence_limit: 100 }
  (average, unevenness) = (shown_average(before), slow_estimate.unevenness(before))
  var has_met_a_shade_over = false
  for hole in 1..=32 {
    for upper in before.rig.chain.pins {
      proposal = pinning(before, [upper, 3, 5], hole)
      after = tried(proposal, before)
      is_taken = put_to_rule(proposal, before) == :better
      if average - shown_average(after) > 3 {
        expect not is_taken
      } else if slow_estimate.unevenness(after) < unevenness - 0.01 {
        expect is_taken
        if slow_estimate.average(before) - slow_estimate.average(after) > 3.0 {
          has_met_a_shade_over = true
        }
      }
    }
  }

  expect has_met_a_shade_over
}

// The claims trust Plan.clearance, so this measures from the barrier's ground for itself. The hook
// goes up in steps, from where both chains are too low to where neither is.
test "a proposal is refused for its height just when it comes down under 2.5 m" (
  from: [Pick; 4],
  to: [Pick; 4],
  hole: Pick,
  is_sunken: Bool,
) {
  set_time_limit(120s)
  ground: Height = if is_sunken { -1.5 } else { 3 }
  var before = mixed_plan()
  before.field.move(0, Mark(10, ground))
  for i, pick in from { before.rig.chain.bend(i, before.rig.chain.pins[pick]) }
  for tenths in 40..=50 {
    before.rig.hook_height = ground + Tenths.units(tenths)
    proposal = pinning(before, to.map(i => before.rig.chain.pins[i]), hole + 1)
    after = tried(proposal, before)
    (was, would_be) = (Coverage.of(before), Coverage.of(after))
    sounds_right = would_be.unevenness < was.unevenness
      and would_be.fence <= before.fence_limit
      and would_be.average >= was.average - 3
    lowest = Hang.of(after.rig).lowest()
    comes_down = lowest < F64(ground) + 2.5 and lowest < Hang.of(before.rig).lowest()
    expect (put_to_rule(proposal, before) == :better) == (sounds_right and not comes_down)
  }
}

test "with a wanted level, a proposal is taken only at just that level" {
  coverage = Coverage.of(tried(j_at(-3.7), wanting_97()))
  expect coverage.unevenness == 1.49 and coverage.average == 97 and coverage.fence == 84.8
  expect put_to_rule(j_at(-3.7), wanting_97()) == :better
  expect put_to_rule(j_at(each(-3.8, -3.6)), wanting_97()) == :off_level
}

test "the highest gain, the fence limit and the range can each be met exactly, but not passed" {
  plan = wanting_97()
  expect put_to_rule(j_at(-3.7), Plan { ..plan, highest_gain: -3.7 }) == :better
  expect put_to_rule(j_at(-3.7), Plan { ..plan, highest_gain: -3.8 }) == :gain_not_allowed
  expect put_to_rule(j_at(-3.7), Plan { ..plan, fence_limit: 84.8 }) == :better
  expect put_to_rule(j_at(-3.7), Plan { ..plan, fence_limit: 84.7 }) == :too_loud
  (hook_range, verdict) = each(
    (HookRange { lowest: 10, highest: 10 }, Verdict.better),
    (HookRange { lowest: 10.1, highest: 13 }, Verdict.height_not_allowed),
    (HookRange { lowest: 7, highest: 9.9 }, Verdict.height_not_allowed),
  )

  expect put_to_rule(j_at(-3.7), Plan { ..plan, hook_range }) == verdict
}

test "a backward curve is refused even if my own is further back" {
  before = Plan { ..curled_festival(32), fence_limit: 100 }
  expect put_to_rule(Proposal.of(curled_festival(15)), before) == :better
  expect put_to_rule(Proposal.of(curled_festival(16)), before) == :aims_backward
}

test "a wanted level takes the place of the 3.0 dB rule" {
  plan = Plan { ..wanting_97(), wanted_level: 90 }
  expect put_to_rule(j_at(-10.7), plan) == :better
}

test "without a wanted level the gain stays, even above the highest" {
  var plan = Plan { ..wanting_97(), wanted_level: none }
  expect put_to_rule(j_at(-3.7), plan) == :gain_not_allowed
  (plan.rig.gain, plan.highest_gain) = (-3.7, -10)
  expect put_to_rule(j_at(-3.7), plan) == :better
}

test "the hook stays at its height until both ends of its range are entered" {
  hook_range = each(HookRange {}, HookRange { lowest: 11 }, HookRange { highest: 13 })
  plan = Plan { ..steep(), hook_range }
  expect put_to_rule(gentle, plan) == :better
  expect put_to_rule(Proposal { ..gentle, hook_height: 11 }, plan) == :height_not_allowed
}

// This curve's lowest corner is about 3.5 m below its hook, and it's louder at the fence higher up.
test "the lowest corner and the fence are judged at the proposed height" {
  var plan = Plan { ..low_rig(6.5), hook_range: HookRange { lowest: 5, highest: 13 } }
  curled = pinning(plan, [0, 0.5, 0.5, 3, 10, 10, 10, 10, 10, 10, 10], 15)
  expect put_to_rule(Proposal { ..curled, hook_height: 6 }, plan) == :better
  expect put_to_rule(Proposal { ..curled, hook_height: 5.9 }, plan) == :too_low
  plan.fence_limit = Coverage.of(tried(curled, plan)).fence
  expect put_to_rule(curled, plan) == :better
  expect put_to_rule(Proposal { ..curled, hook_height: 8 }, plan) == :too_loud
}

// The level and the limit are set at and next to the proposal's own, at its gain and its height.
test "what's adopted gives just the wanted level, by the slow estimate" (
  pins: [Pick; 4],
  hook_height: HookHeight,
  gain: Gain,
) {
  set_time_limit(120s)
  var before = Plan {
    ..mixed_plan(),
    highest_gain: 12,
    hook_range: HookRange { lowest: 2, highest: 40 },
  }

  before.rig.frame.hole = 7
  proposal = Proposal {
    hinges: pins.map(i => before.rig.chain.pins[i]),
    hole: 5,
    hook_height,
    gain,
  }

  after = tried(proposal, before)
  (average, fence) = (shown_average(after), slow_estimate.fence_level(after))
  gained = slow_estimate.unevenness(before) - slow_estimate.unevenness(after)
  limit = Tenths.units((fence * 10.0).ceil().to_int_clamped())
  offsets: [(Tenths, Tenths); 4] = [(0, 0), (0.1, 0), (-0.1, 0), (0, -0.1)]
  for (level_off, limit_off) in offsets {
    before.wanted_level = Loudness.of(average + level_off) else continue
    before.fence_limit = Loudness.of(limit + limit_off) else continue
    is_within = level_off == 0 and limit_off == 0 and Hang.of(after.rig).lowest() >= 2.5
    is_taken = put_to_rule(proposal, before) == :better
    if is_taken { expect is_within and gained > 0.0 }
    if is_within and gained > 0.01 { expect is_taken }
  }
}
