import ./samples { plain_plan }

// These figures are from `python3 reference/model.py 6 1 2 5`.
test "the coverage of a bank matches the reference" {
  coverage = Coverage.of(plain_plan([1, 2, 5], hole: 6))
  levels = [0, 15, 30, 45, 60].map(i => coverage.listeners[i].level.to_fixed(3))
  expect levels == ["93.994", "101.617", "99.074", "91.111", "85.710"]
  expect coverage.average.to_fixed(3) == "95.633"
  expect coverage.unevenness == 5.25 and coverage.fence == 78.6
}

// The reference gives 74.107 dB.
test "the level at the fence is rounded up" {
  expect Coverage.of(plain_plan([5, 10, 10], hole: 7)).fence == 74.2
}

test "any plan has an estimate, from its barrier to its back" (plan: Plan) {
  coverage = Coverage.of(plan)
  expect coverage.listeners.all(it => it.level.is_finite())
  expect coverage.listeners[0].distance == F64(plan.field.barrier().distance)
  expect (coverage.listeners[60].distance - F64(plan.field.back().distance)).abs() < 1e-9
}
