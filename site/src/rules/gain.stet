// How much gain a hang can take, and the ways out when the search has nothing to offer.
import ./coverage { Coverage }
import ./plan { Plan }
import ./proposal { Proposal, is_improvement }
import ./rig { Gain, Loudness, Rig, Tenths }

// The most that keeps the fence limit, the highest gain and any wanted level, given the plan's own
// coverage. It may be less than the least that can be set.
pub fn most_gain(plan: Plan, coverage: Coverage) -> Tenths {
  var room = plan.fence_limit - coverage.fence
  if plan.wanted_level is some(wanted) { room = min(room, wanted - coverage.average) }
  min(plan.rig.gain + room, plan.highest_gain)
}

// Turning down by `decibels` leaves the plan at `gain`.
pub data Cut { decibels: Tenths, gain: Gain }

// The cut that brings the plan's own angles just within the fence limit, given their coverage. It's
// none if they're within it, or if no gain is that low. It's offered when no level is wanted, so
// the highest gain doesn't come into it.
pub fn cut_to_make(plan: Plan, coverage: Coverage) -> Cut? {
  claim if Coverage.of(plan) returns mine {
    if coverage.fence == mine.fence {
      every gain: Gain {
        (result?.gain == gain)
          == (gain < plan.rig.gain and coverage_at(gain, plan).fence == plan.fence_limit)
      }
    }
  }

  claim if result is some(cut) { cut.gain == plan.rig.gain - cut.decibels }

  decibels = coverage.fence - plan.fence_limit
  if decibels <= 0 { return none }
  Cut { decibels, gain: try Gain.of(plan.rig.gain - decibels) }
}

// The gain that brings the plan's own angles nearest to the wanted level, unless it's set already.
pub fn gain_to_set(plan: Plan) -> Gain? {
  claim every gain: Gain {
    (result == gain) == (is_greatest(gain, plan) and gain != plan.rig.gain)
  }

  gain = try Gain.of(most_gain(plan, Coverage.of(plan)))
  if gain == plan.rig.gain { none } else { gain }
}

spec fn is_greatest(gain: Gain, plan: Plan) -> Bool {
  is_within(gain, plan) and every other: Gain { other <= gain or not is_within(other, plan) }
}

spec fn is_within(gain: Gain, plan: Plan) -> Bool {
  coverage = coverage_at(gain, plan)
  gain <= plan.highest_gain
    and coverage.fence <= plan.fence_limit
    and if plan.wanted_level is some(wanted) { coverage.average <= wanted }
}

spec fn coverage_at(gain: Gain, plan: Plan) -> Coverage {
  Coverage.of(Plan { ..plan, rig: Rig { ..plan.rig, gain } })
}

// The lower wanted level at which a proposal would be taken, if the plan's own angles can't give
// that much.
pub fn level_to_want(plan: Plan, proposal: Proposal) -> Loudness? {
  claim every level: Loudness {
    (result == level) == (is_a_way_out(level, plan, proposal) and is_out_of_reach(level, plan))
  }

  wanted = try plan.wanted_level
  level = try Loudness.of(Coverage.of(try proposal.tried_on(plan)).average)
  if level >= wanted or proposal.verdict(Plan { ..plan, wanted_level: level }) != :better {
    return none
  }

  mine = Coverage.of(plan)
  gain = Gain.of(most_gain(Plan { ..plan, wanted_level: none }, mine)) else return level
  prove coverage_at(gain, plan).fence <= plan.fence_limit
  if mine.average + gain - plan.rig.gain < level { level } else { none }
}

spec fn is_a_way_out(level: Loudness, plan: Plan, proposal: Proposal) -> Bool {
  lowered = Plan { ..plan, wanted_level: level }
  plan.wanted_level is some(wanted)
    and level < wanted
    and proposal.tried_on(lowered) is some(tried)
    and is_improvement(tried, lowered)
}

spec fn is_out_of_reach(level: Loudness, plan: Plan) -> Bool {
  every gain: Gain {
    coverage = coverage_at(gain, plan)
    gain > plan.highest_gain or coverage.fence > plan.fence_limit or coverage.average < level
  }
}
