// Looks for even coverage by simulated annealing. It goes one trial at a time, so that the page can
// draw while it works, and the same plan always leads to the same proposal.
import random
import ./chain { degrees }
import ./coverage { Coverage }
import ./gain { most_gain }
import ./hang { Hang, max_aim }
import ./plan { Plan }
import ./proposal { Limits, Proposal }
import ./rig { Tenths, least_gain }

// The search takes longer if it has more than the angles and the hole to choose.
fn trial_count(plan: Plan) -> Int {
  if plan.wanted_level is none and plan.hook_range.ends() is none { 1500 } else { 4000 }
}

// The first trials are fresh curves, so that a poor start doesn't hold the search back.
const fresh_trials = 200

// The last ones all start from the best so far, which the search may have wandered away from.
fn polishing_trials(plan: Plan) -> Int { trial_count(plan) * 2 / 15 }

// How far a trial may move the hook, in tenths of a meter.
const height_steps = [1, 2, 5, 10]

// At first, a step that's this many decibels worse is still often taken.
const first_temperature = 0.15

// A trial's cost is counted in decibels of unevenness. A decibel over the fence limit or off the
// wanted level costs as much as one of those, and so does a degree of overshoot or overturn.
const cost_per_meter_too_low = 10.0
const cost_per_decibel_too_quiet = 10.0

// With a wanted level, this is added for being less even than the plan's own angles. A steeper cost
// for that, or for missing the level, traps the search in the first curve that gives the level.
const cost_per_decibel_less_even = 2.0

// How far a trial is from the wanted level. One that's no more even than the plan's own angles
// couldn't be offered at any level, so its distance doesn't count.
type Miss = no_level_wanted | decibels(Tenths) | no_more_even

// The search goes on from a trial that's ruled out only until it has another, since the start
// itself may be ruled out. It may go on from one that's over a level, as the starting angles may
// be. The cost steers the search, and `beats` picks the trial to propose.
type Trial {
  plan: Plan,
  is_ruled_out: Bool,
  is_over_fence_limit: Bool,
  is_over_wanted_level: Bool,
  miss: Miss,
  cost: F64,
}

fn Trial.new(take plan: Plan, limits: Limits) -> Trial {
  coverage = settle_gain(edit plan)
  (hang, clearance) = (Hang.of(plan.rig), plan.clearance())
  is_too_quiet = limits.average is :at_least(floor) and coverage.average < floor

  // A meter below the ground counts again, since the limit itself may be down there.
  meters_too_low = max(limits.clearance - clearance, 0.0) + max(-clearance, 0.0)
  cost = F64(coverage.unevenness)
    + max(F64(coverage.fence - limits.fence), 0.0)
    + overshoot(plan, hang)
    + cost_per_meter_too_low * meters_too_low
    + overturn(hang)
    + cost_of_average(coverage, limits)

  Trial {
    plan,
    is_ruled_out: is_too_quiet or clearance < limits.clearance or hang.first_backward() is not none,
    is_over_fence_limit: coverage.fence > limits.fence,
    is_over_wanted_level: limits.average is :exactly(wanted) and coverage.average > wanted,
    miss: Miss.of(coverage, limits),
    cost,
  }
}

// The gain needs no searching, since only one can give a wanted level, or come nearest to it. This
// sets that one if a level is wanted, and returns the coverage that the plan then has.
fn settle_gain(edit plan: Plan) -> Coverage {
  coverage = Coverage.of(plan)
  if plan.wanted_level is none { return coverage }
  gain = max(most_gain(plan, coverage), least_gain)
  step = gain - plan.rig.gain
  plan.rig.gain = gain
  coverage.louder_by(step)
}

fn cost_of_average(coverage: Coverage, limits: Limits) -> F64 {
  match limits.average {
    :at_least(floor) => cost_per_decibel_too_quiet * max(F64(floor - coverage.average), 0.0)
    :exactly(wanted) => {
      less_even = max(F64(coverage.unevenness - limits.unevenness), 0.0)
      F64(wanted - coverage.average).abs() + cost_per_decibel_less_even * less_even
    }
  }
}

// The degrees by which the worst cabinet aims backward, which lead the search out of such a start.
fn overturn(hang: Hang) -> F64 {
  var most = max_aim
  for cabinet in hang.cabinets { most = max(most, cabinet.aim.to_degrees().abs()) }
  most - max_aim
}

// A chain that points at the sky covers the field evenly with its spill, and wastes its sound. So
// this counts the degrees by which the whole of the top cabinet's spread passes over the audience.
fn overshoot(plan: Plan, hang: Hang) -> F64 {
  top = hang.cabinets[0]
  spread = F64(plan.rig.model(plan.rig.chain.cabinets[0]).spread)
  var least = 180.0
  for mark in plan.field.marks[..plan.field.marks.size - 1] {
    path = plan.field.ear_at(F64(mark.distance)).minus(top.face())
    least = min(least, (top.aim - path.y.atan2(path.x)).to_degrees() - spread / 2.0)
  }

  max(least, 0.0)
}

fn Miss.of(coverage: Coverage, limits: Limits) -> Miss {
  :exactly(wanted) = limits.average else return :no_level_wanted
  if coverage.unevenness >= limits.unevenness { return :no_more_even }
  :decibels((wanted - coverage.average).abs())
}

fn Miss.is_less_than(self, other: Miss) -> Bool {
  match (self, other) {
    (:decibels(mine), :decibels(theirs)) => mine < theirs
    (:decibels(_), :no_more_even) => true
    else => false
  }
}

fn Trial.is_over_a_level(self) -> Bool { @is_over_fence_limit or @is_over_wanted_level }

// Each of these counts for more than all that follow it. So if a wanted level can't be met, the
// best trial is the one that would keep every rule at the highest level below it.
fn Trial.beats(self, other: Trial) -> Bool {
  if @is_ruled_out != other.is_ruled_out { return other.is_ruled_out }
  if @is_over_a_level() != other.is_over_a_level() { return other.is_over_a_level() }
  if @miss == other.miss { @cost < other.cost } else { @miss.is_less_than(other.miss) }
}

pub type Search {
  may_change_hole: Bool,
  limits: Limits,
  dice: random.Rng,
  current: Trial,
  best: Trial,
  trials: Int = 0,
}

// The search starts from `known`, or else from the plan's own angles. It ends with nothing worse,
// so if `known` would be taken at the wanted level, so will the search's proposal.
pub fn Search.new(plan: Plan, may_change_hole: Bool, known: Proposal? = none) -> Search {
  limits = Limits.of(plan)
  first = known?.tried_on(plan) else with_hook_at(plan, plan.rig.hook_height)
  start = Trial(first, limits)
  Search { may_change_hole, limits, dice: random.new(1), current: start, best: start }
}

pub fn Search.progress(self) -> F64 { F64(@trials) / F64(trial_count(@best.plan)) }
pub fn Search.is_done(self) -> Bool { @trials >= trial_count(@best.plan) }
pub fn Search.proposal(self) -> Proposal { Proposal.of(@best.plan) }

pub fn Search.advance(edit self) {
  if @is_done() { return }
  if @trials >= trial_count(@best.plan) - polishing_trials(@best.plan) { @current = @best }
  trial = Trial(if @trials < fresh_trials { @fresh_curve() } else { @nudged() }, @limits)
  temperature = first_temperature * (1.0 - @progress()).powi(2)
  @trials += 1
  if trial.is_ruled_out and not @current.is_ruled_out { return }
  if trial.beats(@best) { @best = trial }
  is_taken = trial.cost <= @current.cost - temperature * @dice.float().ln()
  if is_taken or trial.is_ruled_out != @current.is_ruled_out { @current = trial }
}

// Moves the hook to this height, or to the nearest in its range. Without a range, it stays.
fn with_hook_at(take plan: Plan, height: Tenths) -> Plan {
  (lowest, highest) = plan.hook_range.ends() else return plan
  plan.rig.hook_height = height.clamp(lowest, highest)
  plan
}

// Makes a J, which is nearly straight at the top and tightens toward the bottom.
fn Search.fresh_curve(edit self) -> Plan {
  var plan = copy @current.plan
  edit chain = plan.rig.chain
  tightest = F64(chain.pins[chain.pins.size - 1]) * 1.3 * @dice.float()
  power = 3.0 * @dice.float()
  count = chain.hinges.size
  for i in 0..count {
    chain.bend(i, degrees(tightest * (F64(i + 1) / F64(count)).pow(power)))
  }

  if @may_change_hole {
    plan.rig.frame.hook_at(1 + @dice.below(plan.rig.frame.holes))
  }

  (lowest, highest) = plan.hook_range.ends() else return plan
  with_hook_at(plan, lowest + Tenths.units(@dice.below((highest - lowest).units + 1)))
}

// Moves up to three hinges by one pin each, and now and then the hook by one hole or up to a meter.
// The angles are sorted, since crews expect a curve that never straightens on the way down.
fn Search.nudged(edit self) -> Plan {
  var plan = copy @current.plan
  edit chain = plan.rig.chain
  for _ in 0..min(1 + @dice.below(3), chain.hinges.size) {
    chain.step(@dice.below(chain.hinges.size), @either_way())
  }

  for i, angle in chain.hinges.sorted() { chain.bend(i, angle) }
  if @may_change_hole and @dice.below(3) == 0 {
    plan.rig.frame.hook_at(plan.rig.frame.hole + @either_way())
  }

  if plan.hook_range.ends() is none or @dice.below(2) == 0 { return plan }
  step = Tenths.units(@either_way() * height_steps[@dice.below(height_steps.size)])
  with_hook_at(plan, plan.rig.hook_height + step)
}

fn Search.either_way(edit self) -> Int { 2 * @dice.below(2) - 1 }
