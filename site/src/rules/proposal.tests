import ./samples { plain_plan }

// By the reference, this is ±8.34 dB, with 72.8 dB at the fence.
fn steep() -> Plan { plain_plan([2, 5, 10], hole: 7) }

// This is ±5.25 dB, with 78.594 dB at the fence.
const gentle = Proposal { hinges: [1, 2, 5], hole: 6 }

test "a more even proposal is adopted, even right at the limit" {
  var plan = Plan { ..steep(), fence_limit: 78.6 }
  expect adopt(edit plan, gentle) == :better
  expect Proposal.of(plan) == gentle
}

test "a more even proposal is refused if it's a shade too loud" {
  var plan = Plan { ..steep(), fence_limit: 78.5 }
  expect adopt(edit plan, gentle) == :too_loud
  expect plan.rig == steep().rig
}

test "a proposal that's only as even, or less, is refused" {
  expect Proposal.of(steep()).verdict(steep()) == :no_more_even
  expect Proposal.of(steep()).verdict(plain_plan([1, 2, 5], hole: 6)) == :no_more_even
}

test "a less even proposal is refused, even if it would bring the fence within its limit" {
  too_loud = Plan { ..plain_plan([1, 2, 5], hole: 6), fence_limit: 75 }
  expect Proposal.of(steep()).verdict(too_loud) == :no_more_even
}

test "a proposal for other hardware doesn't fit" {
  expect Proposal { ..gentle, hinges: [1, 2] }.verdict(steep()) == :does_not_fit
  expect Proposal { ..gentle, hinges: [1, 2, 3] }.verdict(steep()) == :does_not_fit
  expect Proposal { ..gentle, hole: 8 }.verdict(steep()) == :does_not_fit
}
