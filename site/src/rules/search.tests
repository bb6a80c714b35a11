import ./examples { Example }
import ./gain { level_to_want }
import ./plan { HookRange }
import ./rig { Gain, Loudness }
import ./samples { AnyPlan, low_rig, pinning, plain_plan, tried }

fn searched(plan: Plan, may_change_hole: Bool = true) -> Proposal {
  var search = Search(plan, may_change_hole)
  while not search.is_done() { search.advance() }
  search.proposal()
}

test "each example gets a better curve, which never straightens on the way down" {
  set_time_limit(120s)
  (example, at_worst) = each((Example.festival, 1.67), (:amphitheater, 0.79), (:square, 1.04))
  proposal = searched(example.plan())
  expect proposal.verdict(example.plan()) == :better
  expect proposal.hinges == proposal.hinges.sorted()
  expect F64(Coverage.of(tried(proposal, example.plan())).unevenness) <= at_worst
}

// At 3.9 m the chain can't come down much, and at 3 m not at all.
test "no pinning of a short chain that keeps the limits beats the one that's found" {
  set_time_limit(120s)
  var plan = Plan { ..plain_plan([20, 20], hole: 7), fence_limit: each(100, 80) }
  plan.rig.hook_height = each(10, 3.9, 3)
  limits = Limits.of(plan)
  found = Trial(tried(searched(plan), plan), limits)
  expect not found.is_over_a_level() and not found.is_ruled_out
  for hole in 1..=7 {
    for i, upper in plan.rig.chain.pins {
      for lower in plan.rig.chain.pins[i..] {
        other = Trial(tried(pinning(plan, [upper, lower], hole), plan), limits)
        expect other.is_ruled_out or not other.beats(found)
      }
    }
  }
}

test "the gain and the height are chosen together with the angles" {
  set_time_limit(120s)
  (festival, square) = (Example.festival.plan(), Example.square.plan())
  hook_range = HookRange { lowest: 7, highest: 13 }
  (plan, at_worst) = each(
    (Plan { ..festival, fence_limit: 82, wanted_level: 95 }, 1.75),
    (Plan { ..festival, fence_limit: 82, wanted_level: 98, hook_range }, 2.85),
    (Plan { ..square, fence_limit: 95, wanted_level: 102, highest_gain: 6 }, 0.65),
  )

  proposal = searched(plan)
  coverage = Coverage.of(tried(proposal, plan))
  expect proposal.verdict(plan) == :better and plan.wanted_level == coverage.average
  expect F64(coverage.unevenness) <= at_worst
}

// At 30 dB, some hangs are too loud even at the least gain.
test "a short chain is offered a wanted level if any pinning, height and gain would give it" {
  set_time_limit(120s)
  (wanted, fence_limit): (Loudness, Loudness) =
    each((30, 100), (90, 70), (90, 80), (94, 100), (99, 100))
  hook_range = HookRange { lowest: 3.8, highest: 4.1 }
  plan = Plan { ..plain_plan([20, 20], hole: 7), fence_limit, wanted_level: wanted, hook_range }
  expect (searched(plan).verdict(plan) == :better)
    == every_setup(plan).any(it => at_level(it, plan, wanted)?.verdict(plan) == :better)
}

test "a short chain is told the highest level that any pinning, height and gain would give" {
  set_time_limit(120s)
  hook_range = HookRange { lowest: 3.8, highest: 4.1 }
  plan = Plan {
    ..plain_plan([20, 20], hole: 7),
    fence_limit: each(70, 85, 100),
    wanted_level: 120,
    hook_range,
  }

  levels = every_setup(plan).filter_map(setup => {
    gain = try Gain.of(min(plan.fence_limit - Coverage.of(tried(setup, plan)).fence, 0))
    level_to_want(plan, Proposal { ..setup, gain })
  })

  // At the lowest limit, no more even hang is louder than these steep angles can be.
  expect levels.is_empty() == (plan.fence_limit < 80)
  expect level_to_want(plan, searched(plan)) == levels.max()
}

// The first search is cut short, and the retry holds an offer after each of its trials.
test "whatever the plan, a retry at the level that's suggested never loses its offer" (
  plan: Plan,
  may_change_hole: Bool,
) {
  set_time_limit(120s)
  greedy = Plan { ..plan, wanted_level: 150 }
  var first = Search(greedy, may_change_hole)
  for _ in 0..10 { first.advance() }
  lowered = Plan { ..plan, wanted_level: level_to_want(greedy, first.proposal()) else return }
  var retry = Search(lowered, may_change_hole, known: first.proposal())
  for _ in 0..10 {
    retry.advance()
    expect retry.proposal().verdict(lowered) == :better
  }
}

// All that the search may try on a chain of three, at the plan's own gain.
fn every_setup(plan: Plan) -> List<Proposal> {
  (lowest, highest) = plan.hook_range.ends() else panic("the plan has no range")
  var setups = List<Proposal>()
  for tenths in lowest.units..=highest.units {
    for hole in 1..=plan.rig.frame.holes {
      for i, upper in plan.rig.chain.pins {
        for lower in plan.rig.chain.pins[i..] {
          setups.push(Proposal {
            ..pinning(plan, [upper, lower], hole),
            hook_height: Tenths.units(tenths),
          })
        }
      }
    }
  }

  setups
}

fn at_level(setup: Proposal, plan: Plan, level: Loudness) -> Proposal? {
  Proposal {
    ..setup,
    gain: try Gain.of(setup.gain + level - Coverage.of(tried(setup, plan)).average),
  }
}

// The curve that's given here only just keeps the limit, with its lowest corner at 2.502 m.
test "the search gets as close to the height limit as a known good curve does" {
  set_time_limit(120s)
  plan = low_rig(6.5)
  known = pinning(plan, [0, 0, 0, 0, 0, 0, 7.5, 10, 10, 10, 10], 11)
  expect known.verdict(plan) == :better and Coverage.of(tried(known, plan)).unevenness == 2.10
  found = searched(plan)
  expect found.verdict(plan) == :better and Coverage.of(tried(found, plan)).unevenness <= 2.10
}

test "whatever the plan, the search holds no curve that's too quiet, too low or backward" (
  plan: Plan,
) {
  set_time_limit(120s)
  is_mine_allowed = Hang.of(plan.rig).first_backward() is none
  var search = Search(plan, true), has_kept_the_limits = false
  for _ in 0..20 {
    // Bringing the hook into its range may leave the start too quiet or too low.
    has_kept_the_limits = has_kept_the_limits
      or not search.best.is_ruled_out
      or (is_mine_allowed and search.proposal() == Proposal.of(plan))
    search.advance()
    if not has_kept_the_limits { continue }
    held = tried(search.proposal(), plan)
    if plan.wanted_level is none {
      expect Coverage.of(plan).average - Coverage.of(held).average <= 3
    }

    expect held.clearance() >= 2.5 or held.clearance() >= plan.clearance()
    expect Hang.of(held.rig).cabinets.all(it => it.aim.to_degrees().abs() < 90.051)
  }
}

// In hole 4 the chain hangs level, and covers this low field evenly with nothing but its spill.
test "the search doesn't even things out by aiming over everyone's heads" {
  var plan = plain_plan([0])
  plan.rig.hook_height = 20
  expect Hang.of(tried(searched(plan), plan).rig).tilt.to_degrees() < -10.0
}

// This chain hangs level, with its face 9.68 m up. The ears that are nearest to its aim are at the
// back, 50 m out and 5.7 m up, which is 4.58° below it.
test "aiming over everyone's heads is judged by the top cabinet's own spread" {
  var plan = plain_plan([0])
  plan.rig.models[2].spread = 4
  expect overshoot(plan, Hang.of(plan.rig)) == 0.0
  plan.rig.chain.set_kind(0, :c)
  expect overshoot(plan, Hang.of(plan.rig)).to_fixed(2) == "2.58"
}

// Straight, this chain would hang 2.52 m below its hook.
test "the search doesn't even things out by putting the chain in the ground" {
  var plan = plain_plan([20, 20, 20, 20, 20])
  plan.rig.hook_height = 2.4
  expect Hang.of(tried(searched(plan), plan).rig).lowest() > 0.0
}

test "the hook stays in its hole if it's told to" {
  plan = plain_plan([2, 5, 10], hole: 7)
  expect searched(plan).hole != 7
  expect searched(plan, may_change_hole: false).hole == 7
}

test "a single cabinet has no hinges to search" {
  expect searched(plain_plan([])).hinges.is_empty()
}

test "whatever the plan, each kind of trial fits its rig and its range" (
  plan: Plan,
  sample: AnyPlan,
) {
  for start in [plan, sample.plan()] {
    var search = Search(start, true)
    for trial in [copy search.current.plan, search.fresh_curve(), search.nudged()] {
      expect Proposal.of(trial).verdict(start) is not :does_not_fit | :height_not_allowed
    }
  }
}
