import ./rig { Gain }
import ./samples { AnyPlan, mixed_plan, plain_plan, sample_plan }
import ./slow_estimate

// These figures are from `python3 reference/model.py 6 1 2 5`.
test "the coverage of a bank matches the reference" {
  coverage = Coverage.of(sample_plan())
  levels = [0, 15, 30, 45, 60].map(i => coverage.listeners[i].level.to_fixed(3))
  expect levels == ["93.994", "101.617", "99.074", "91.111", "85.710"]
  expect mean(coverage.listeners.map(it => it.level)).to_fixed(3) == "95.633"
  expect coverage.average == 95.6
  expect coverage.unevenness == 5.25 and coverage.fence == 78.6
}

test "the coverage of a chain of mixed types matches the reference" {
  coverage = Coverage.of(mixed_plan())
  levels = [0, 15, 30, 45, 60].map(i => coverage.listeners[i].level.to_fixed(3))
  expect levels == ["94.582", "96.163", "96.788", "97.286", "93.895"]
  expect mean(coverage.listeners.map(it => it.level)).to_fixed(3) == "96.377"
  expect coverage.average == 96.4
  expect coverage.unevenness == 0.93 and coverage.fence == 86.7
}

// The reference gives 74.107 dB.
test "the level at the fence is rounded up" {
  expect Coverage.of(plain_plan([5, 10, 10], hole: 7)).fence == 74.2
}

test "any plan has an estimate, from its barrier to its back" (plan: Plan) {
  coverage = Coverage.of(plan)
  expect coverage.listeners.all(it => it.level.is_finite())
  expect coverage.listeners[0].distance == F64(plan.field.barrier().distance)
  expect (coverage.listeners[60].distance - F64(plan.field.back().distance)).abs() < 1e-9
}

test "the gain moves the average and the fence by just as much" (plan: Plan, gain: Gain) {
  (before, step) = (Coverage.of(plan), gain - plan.rig.gain)
  after = Coverage.of(Plan { ..plan, rig: Rig { ..plan.rig, gain } })
  expect after.average == before.average + step and after.fence == before.fence + step
  expect after.unevenness == before.unevenness
}

// How far apart the floats' rounding may leave two versions of a level, in decibels.
const noise = 1e-6

test "any plan's figures are those of the slow estimate" (sample: AnyPlan) {
  set_time_limit(120s)
  plan = sample.plan()
  (coverage, levels) = (Coverage.of(plan), slow_estimate.field_levels(plan))
  expect coverage.listeners.size == levels.size
  for i, listener in coverage.listeners { expect (listener.level - levels[i]).abs() < noise }
  expect (mean(coverage.listeners.map(it => it.level)) - slow_estimate.average(plan)).abs() < noise
  expect (F64(coverage.average) - slow_estimate.average(plan)).abs() < 0.05 + noise
  expect (F64(coverage.unevenness) - slow_estimate.unevenness(plan)).abs() < 0.005 + noise
  expect -noise < F64(coverage.fence) - slow_estimate.fence_level(plan) < 0.1 + noise
}
