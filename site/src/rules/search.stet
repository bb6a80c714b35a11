// Looks for even coverage by simulated annealing. It goes one trial at a time, so that the page can
// draw while it works, and the same plan always leads to the same proposal.
import random
import ./chain { degrees }
import ./coverage { Coverage }
import ./hang { Hang }
import ./plan { Plan }
import ./proposal { Limits, Proposal }

pub const trial_count = 1500

// The first trials are fresh curves, so that a poor start doesn't hold the search back.
const fresh_trials = 200

// The last ones all start from the best so far, which the search may have wandered away from.
const polishing_trials = 200

// At first, a step that's this many decibels worse is still often taken.
const first_temperature = 0.15

// A trial that's too quiet for the crowd or hangs too low is ruled out, and the search never goes
// on from it. It may go on from one that's too loud, as the starting angles themselves may be.
type Trial { plan: Plan, is_too_loud: Bool, is_ruled_out: Bool, cost: F64 }

fn Trial.new(take plan: Plan, limits: Limits) -> Trial {
  (coverage, hang) = (Coverage.of(plan), Hang.of(plan.rig))
  excess = max(F64(coverage.fence - limits.fence), 0.0)
  clearance = plan.clearance()
  is_ruled_out = coverage.average < limits.average or clearance < limits.clearance
  buried = max(-clearance, 0.0)
  cost = F64(coverage.unevenness) + excess + overshoot(plan, hang) + 10.0 * buried
  Trial { plan, is_too_loud: excess > 0.0, is_ruled_out, cost }
}

// A chain that points at the sky covers the field evenly with its spill, and wastes its sound. So
// this counts the degrees by which the whole of the top cabinet's spread passes over the audience.
fn overshoot(plan: Plan, hang: Hang) -> F64 {
  top = hang.cabinets[0]
  spread = F64(plan.rig.model(plan.rig.chain.cabinets[0]).spread)
  var least = 180.0
  for mark in plan.field.marks[..plan.field.marks.size - 1] {
    path = plan.field.ear_at(F64(mark.distance)).minus(top.face())
    least = min(least, (top.aim - path.y.atan2(path.x)).to_degrees() - spread / 2.0)
  }

  max(least, 0.0)
}

// Any trial that keeps the fence limit beats every one that doesn't.
fn Trial.beats(self, other: Trial) -> Bool {
  if @is_too_loud == other.is_too_loud { @cost < other.cost } else { other.is_too_loud }
}

pub type Search {
  may_move_hook: Bool,
  limits: Limits,
  dice: random.Rng,
  current: Trial,
  best: Trial,
  pub readonly trials: Int = 0,
}

pub fn Search.new(plan: Plan, may_move_hook: Bool) -> Search {
  limits = Limits.of(plan)
  start = Trial(plan, limits)
  Search { may_move_hook, limits, dice: random.new(1), current: start, best: start }
}

pub fn Search.is_done(self) -> Bool { @trials >= trial_count }
pub fn Search.proposal(self) -> Proposal { Proposal.of(@best.plan) }

pub fn Search.advance(edit self) {
  if @is_done() { return }
  if @trials >= trial_count - polishing_trials { @current = @best }
  trial = Trial(if @trials < fresh_trials { @fresh_curve() } else { @nudged() }, @limits)
  temperature = first_temperature * (1.0 - F64(@trials) / F64(trial_count)).powi(2)
  @trials += 1
  if trial.is_ruled_out { return }
  if trial.beats(@best) { @best = trial }
  if trial.cost <= @current.cost - temperature * @dice.float().ln() { @current = trial }
}

// Makes a J, which is nearly straight at the top and tightens toward the bottom.
fn Search.fresh_curve(edit self) -> Plan {
  var plan = copy @current.plan
  edit chain = plan.rig.chain
  tightest = F64(chain.pins[chain.pins.size - 1]) * 1.3 * @dice.float()
  power = 3.0 * @dice.float()
  count = chain.hinges.size
  for i in 0..count {
    chain.bend(i, degrees(tightest * (F64(i + 1) / F64(count)).pow(power)))
  }

  if @may_move_hook {
    plan.rig.frame.hook_at(1 + @dice.below(plan.rig.frame.holes))
  }

  plan
}

// Moves up to three hinges by one pin each, and now and then the hook by one hole. The angles are
// then sorted, since crews expect a curve that never straightens on the way down.
fn Search.nudged(edit self) -> Plan {
  var plan = copy @current.plan
  edit chain = plan.rig.chain
  for _ in 0..min(1 + @dice.below(3), chain.hinges.size) {
    chain.step(@dice.below(chain.hinges.size), @either_way())
  }

  for i, angle in chain.hinges.sorted() { chain.bend(i, angle) }
  if @may_move_hook and @dice.below(3) == 0 {
    plan.rig.frame.hook_at(plan.rig.frame.hole + @either_way())
  }

  plan
}

fn Search.either_way(edit self) -> Int { 2 * @dice.below(2) - 1 }
