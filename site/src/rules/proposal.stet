// When a proposal may replace the current angles. The search is free to suggest anything, since
// only this file decides.
import ./chain { Angle }
import ./coverage { Coverage, Hundredths }
import ./hang { Hang }
import ./plan { Plan, headroom }
import ./rig { Frame, Gain, HookHeight, Rig, Tenths }

// How many decibels a proposal may take off the crowd's average level, if no level is wanted.
pub const max_loss: Tenths = 3

// The angles go with a hole for the hook, since the two together set where the chain points.
pub data Proposal { hinges: List<Angle>, hole: Int, hook_height: HookHeight, gain: Gain }

pub type Verdict =
  | better
  | no_more_even
  | too_loud
  | too_quiet
  | off_level
  | too_low
  | aims_backward
  | gain_not_allowed
  | height_not_allowed
  | does_not_fit

// The crowd's average has to be just the wanted level. If there's none, it only has a floor.
pub type Average = exactly(Tenths) | at_least(Tenths)

// What a proposal has to keep to replace a plan's angles: the unevenness to get under, the most at
// the fence, the crowd's average, and the least room below the chain, in meters.
pub data Limits { unevenness: Hundredths, fence: Tenths, average: Average, clearance: F64 }

pub fn Limits.of(plan: Plan) -> Limits {
  coverage = Coverage.of(plan)
  Limits {
    unevenness: coverage.unevenness,
    fence: plan.fence_limit,
    average: match plan.wanted_level {
      some(wanted) => :exactly(wanted)
      none => :at_least(coverage.average - max_loss)
    },
    clearance: if plan.clearance() < headroom { plan.clearance() } else { headroom },
  }
}

pub fn Proposal.of(plan: Plan) -> Proposal {
  Proposal {
    hinges: plan.rig.chain.hinges,
    hole: plan.rig.frame.hole,
    hook_height: plan.rig.hook_height,
    gain: plan.rig.gain,
  }
}

// Returns the plan as it would be, or none if the rig doesn't have those hinges, pins or hole.
pub fn Proposal.tried_on(self, plan: Plan) -> Plan? {
  spec has_pins = @hinges.all(hinge => plan.rig.chain.pins.has(hinge))
  spec has_hole = 1 <= @hole <= plan.rig.frame.holes
  claim (result is not none)
    == (has_pins and has_hole and @hinges.size == plan.rig.chain.hinges.size)
  claim if result is some(tried) {
    Proposal.of(tried) == self and differs_only_in_setup(tried, plan)
  }

  if @hole < 1 or @hole > plan.rig.frame.holes { return none }
  var tried = copy plan
  tried.rig.chain = try plan.rig.chain.with_hinges(@hinges)
  tried.rig.frame.hole = @hole
  tried.rig.hook_height = @hook_height
  tried.rig.gain = @gain
  tried
}

// The setup is the angles, the hole, the hook's height and the gain. Each record of `a` is given
// `b`'s setup and then compared whole, so a field that's added later has to stay the same too.
pub spec fn differs_only_in_setup(a: Plan, b: Plan) -> Bool {
  Rig { chain, frame, hook_height, gain, .. } = b.rig
  Plan { ..a, rig: b.rig } == b
    and Rig { ..a.rig, chain, frame, hook_height, gain } == b.rig
    and a.rig.frame.holes == frame.holes
    and Frame { ..a.rig.frame, hole: frame.hole } == frame
    and a.rig.chain.pins == chain.pins
    and a.rig.chain.cabinets == chain.cabinets
}

// Both plans are estimated afresh, so a proposal that was made for an earlier plan gets no credit.
pub fn Proposal.verdict(self, plan: Plan) -> Verdict {
  claim (result == :better) == (@tried_on(plan) is some(after) and is_improvement(after, plan))

  tried = @tried_on(plan) else return :does_not_fit
  (lowest, highest) = plan.hook_range.ends() else (plan.rig.hook_height, plan.rig.hook_height)
  if @hook_height < lowest or @hook_height > highest { return :height_not_allowed }
  may_set_gain = plan.wanted_level is not none
  if may_set_gain and @gain > plan.highest_gain { return :gain_not_allowed }
  if not may_set_gain and @gain != plan.rig.gain { return :gain_not_allowed }
  if Hang.of(tried.rig).first_backward() is not none { return :aims_backward }

  (proposed, limits) = (Coverage.of(tried), Limits.of(plan))
  if proposed.fence > limits.fence { return :too_loud }
  if proposed.unevenness >= limits.unevenness { return :no_more_even }
  if limits.average is :exactly(wanted) and proposed.average != wanted { return :off_level }
  if limits.average is :at_least(floor) and proposed.average < floor { return :too_quiet }
  if tried.clearance() >= limits.clearance { :better } else { :too_low }
}

pub fn adopt(edit plan: Plan, proposal: Proposal) -> Verdict {
  // The rule: an improvement is always taken, just as it was offered, and any other proposal
  // changes nothing.
  claim (result == :better)
    == (proposal.tried_on(old plan) is some(tried) and is_improvement(tried, old plan))
  claim if result == :better { proposal.tried_on(old plan) == plan } else { plan == old plan }

  // This is SPEC.md's promise. It follows from those two, and is kept since it doesn't go by the
  // verdict or by `tried_on`, so it still binds if they're reworded.
  claim plan == old plan or is_improvement(plan, old plan)

  // The next five guard against an edit to `is_improvement`. Each repeats a part of it on purpose,
  // since the claims above would still hold if that part were loosened, and `verdict` with it.

  // A chain that people could walk under is still one.
  claim if (old plan).clearance() >= 2.5 { plan.clearance() >= 2.5 }

  // However the plan hung before, no proposal leaves a cabinet aiming at the stage. This shares
  // `faces_the_field` with the rule, so it guards that check's use, and tests guard its angle.
  claim plan == old plan or faces_the_field(plan)

  // The amplifiers are never turned up past their limit.
  claim plan.rig.gain <= max(old plan.rig.gain, old plan.highest_gain)

  // The hook is never raised or lowered past the end of its range, or toward an end that isn't
  // entered.
  claim if plan.rig.hook_height > old plan.rig.hook_height {
    (old plan).hook_range.highest is some(highest) and plan.rig.hook_height <= highest
  }

  claim if plan.rig.hook_height < old plan.rig.hook_height {
    (old plan).hook_range.lowest is some(lowest) and plan.rig.hook_height >= lowest
  }

  // There's always a verdict, unless a level comes out as something other than a finite number.
  claim terminates
  claim never panics except [coverage.whole]

  verdict = proposal.verdict(plan)
  if verdict == :better {
    plan = proposal.tried_on(plan) else panic("a better proposal fits")
  }

  verdict
}

// This is what `verdict` is proved against, so it shares none of its limits with `Limits`.
pub spec fn is_improvement(after: Plan, before: Plan) -> Bool {
  // desk.use_proposal is proved much sooner without looking inside this.
  opaque

  Coverage.of(after).unevenness < Coverage.of(before).unevenness
    and Coverage.of(after).fence <= before.fence_limit
    and (after.clearance() >= 2.5 or after.clearance() >= before.clearance())
    and has_the_right_level(after, before)
    and has_the_right_height(after, before)
    and faces_the_field(after)
}

// The sheet rounds to a tenth of a degree, and still shows 90.05° as 90.0°.
spec fn faces_the_field(plan: Plan) -> Bool {
  every cabinet in Hang.of(plan.rig).cabinets { -90.05 <= cabinet.aim.to_degrees() <= 90.05 }
}

spec fn has_the_right_level(after: Plan, before: Plan) -> Bool {
  average = Coverage.of(after).average
  match before.wanted_level {
    some(wanted) => average == wanted and after.rig.gain <= before.highest_gain
    none => Coverage.of(before).average - average <= 3.0 and after.rig.gain == before.rig.gain
  }
}

spec fn has_the_right_height(after: Plan, before: Plan) -> Bool {
  match (before.hook_range.lowest, before.hook_range.highest) {
    (some(lowest), some(highest)) => lowest <= after.rig.hook_height <= highest
    else => after.rig.hook_height == before.rig.hook_height
  }
}
