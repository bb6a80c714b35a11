// How much gain a hang can take, and what to suggest when no proposal gives the wanted level.
import ./coverage { Coverage }
import ./plan { Plan }
import ./rig { Gain, Rig, Tenths }

pub const least_gain: Tenths = -60

// The most that keeps the fence limit, the highest gain and any wanted level, given the plan's own
// coverage. It may be less than the least that can be set.
pub fn most_gain(plan: Plan, coverage: Coverage) -> Tenths {
  var room = plan.fence_limit - coverage.fence
  if plan.wanted_level is some(wanted) { room = min(room, wanted - coverage.average) }
  min(plan.rig.gain + room, plan.highest_gain)
}

// The gain that brings the plan's own angles nearest to the wanted level, unless it's set already.
pub fn gain_to_set(plan: Plan) -> Gain? {
  claim every gain: Gain {
    (result == gain) == (is_greatest(gain, plan) and gain != plan.rig.gain)
  }

  gain = try Gain.of(most_gain(plan, Coverage.of(plan)))
  if gain == plan.rig.gain { none } else { gain }
}

spec fn is_greatest(gain: Gain, plan: Plan) -> Bool {
  is_within(gain, plan) and every other: Gain { other <= gain or not is_within(other, plan) }
}

spec fn is_within(gain: Gain, plan: Plan) -> Bool {
  coverage = Coverage.of(Plan { ..plan, rig: Rig { ..plan.rig, gain } })
  gain <= plan.highest_gain
    and coverage.fence <= plan.fence_limit
    and if plan.wanted_level is some(wanted) { coverage.average <= wanted }
}
