// How much gain a hang can take.
import ./coverage { Coverage }
import ./plan { Plan }
import ./rig { Tenths }

pub const least_gain: Tenths = -60

// The most that keeps the fence limit, the highest gain and any wanted level, given the plan's own
// coverage. It may be less than the least that can be set.
pub fn most_gain(plan: Plan, coverage: Coverage) -> Tenths {
  var room = plan.fence_limit - coverage.fence
  if plan.wanted_level is some(wanted) { room = min(room, wanted - coverage.average) }
  min(plan.rig.gain + room, plan.highest_gain)
}
