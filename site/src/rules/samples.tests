// Values with round numbers, so that tests can work out their answers by hand.
import ./chain { Angle, Chain, Kind }
import ./examples { Example }
import ./field { Field, Mark }
import ./plan { Plan }
import ./proposal { Proposal }
import ./rig { Frame, Gain, Hole, HookHeight, Model, Rig }

// Each cabinet is 40 cm high and 60 cm deep. The frame is as deep, and hole 4 is its middle.
pub fn plain_rig(hinges: [Angle], hole: Hole = 4) -> Rig {
  model = Model { name: "Box", height: 40, depth: 60, weight: 50, spread: 10, level: 120 }
  Rig {
    models: [model, Model { ..model, name: "Heavy", weight: 150 }, model],
    chain: Chain.of([0, 1, 2, 5, 10, 20], List.filled(hinges.size + 1, Kind.a), hinges),
    frame: Frame { weight: 50, spacing: 10, holes: 7, hole },
    hook_height: 10,
  }
}

// Level from 10 m to 30 m, and then a bank that's 4 m high at 50 m. The fence is at 100 m.
pub fn bank() -> Field {
  Field.of([Mark(10, 0), Mark(30, 0), Mark(50, 4), Mark(100, 2)]) else panic("out of order")
}

pub fn plain_plan(hinges: [Angle], hole: Hole = 4) -> Plan {
  Plan { title: "Test", rig: plain_rig(hinges, hole: hole), field: bank(), fence_limit: 100 }
}

// Most tests start from this. Its figures come from `python3 reference/model.py 6 1 2 5`.
pub fn sample_plan() -> Plan { plain_plan([1, 2, 5], hole: 6) }

// The three types differ in every figure, and the top cabinet isn't of the first type. Its figures
// come from `python3 reference/model.py baacb 5 1 2 10 5`.
pub fn mixed_plan() -> Plan {
  var plan = plain_plan([1, 2, 10, 5], hole: 5)
  plan.rig.models = [
    Model { name: "Long", height: 50, depth: 70, weight: 80, spread: 6, level: 122 },
    Model { name: "Mid", height: 35, depth: 50, weight: 45, spread: 14, level: 118 },
    Model { name: "Fill", height: 20, depth: 30, weight: 15, spread: 40, level: 111 },
  ]

  for i, kind in [Kind.b, :a, :a, :c, :b] { plan.rig.chain.set_kind(i, kind) }
  plan
}

// Four compact cabinets on the Festival's field, which are 2.8 dB too loud at its fence.
pub fn small_rig() -> Plan {
  var plan = Plan { ..Example.festival.plan(), fence_limit: 75 }
  plan.rig.chain = Chain.of(plan.rig.chain.pins, [:c, :c, :c, :c], [2, 2, 2])
  (plan.rig.frame.hole, plan.rig.hook_height) = (11, 4.5)
  plan
}

// The Festival's chain in an even arc, whose lowest corner is 3.72 m below its hook.
pub fn low_rig(hook_height: HookHeight) -> Plan {
  var plan = Plan { ..Example.festival.plan(), fence_limit: 100 }
  for i in 0..plan.rig.chain.hinges.size { plan.rig.chain.bend(i, 5) }
  (plan.rig.frame.hole, plan.rig.hook_height) = (16, hook_height)
  plan
}

// The Town square with 24 cabinets at 5°, high over a short field. Its pins can close a ring.
pub fn tall_square() -> Plan {
  var plan = Example.square.plan()
  plan.rig.chain = Chain.of([0, 5, 10, 15, 20], List.filled(24, Kind.c), List.filled(23, 5))
  plan.rig.hook_height = 15
  plan.field.move(1, Mark(23, 0))
  plan
}

pub fn tall_festival() -> Plan {
  var plan = Example.festival.plan()
  for _ in 0..12 { plan.rig.chain.add_cabinet() }
  plan.rig.hook_height = 14
  plan
}

// The Festival with every hinge at 10°. From hole 16 back, its tail aims at the stage.
pub fn curled_festival(hole: Hole) -> Plan {
  var plan = Example.festival.plan()
  for i in 0..plan.rig.chain.hinges.size { plan.rig.chain.bend(i, 10) }
  plan.rig.frame.hook_at(hole)
  plan
}

// The Festival bent into a J, which is straight at the top and tight at the tail. It's ±1.49 dB,
// and averages 100.7 dB with 88.5 dB at the fence.
pub fn j_festival() -> Plan {
  var plan = Example.festival.plan()
  chain = plan.rig.chain
  plan.rig.chain = Chain.of(chain.pins, chain.cabinets, [0, 0, 0, 0, 0, 2, 3, 3, 7.5, 10, 10])
  plan.rig.frame.hole = 14
  plan
}

// That J as a proposal. At a gain of -3.7 dB it averages 97.0 dB, with 84.8 dB at the fence.
pub fn j_at(gain: Gain) -> Proposal { Proposal { ..Proposal.of(j_festival()), gain } }

// A proposal that leaves the plan's hook height and gain as they are.
pub fn pinning(plan: Plan, hinges: [Angle], hole: Int) -> Proposal {
  Proposal { ..Proposal.of(plan), hinges, hole }
}

pub fn tried(proposal: Proposal, plan: Plan) -> Plan {
  proposal.tried_on(plan) else panic("the proposal doesn't fit")
}

// A generated Chain has only a few cabinets, since few long ones keep its claims by chance. A test
// takes one of these to get a plan with any number.
pub data AnyPlan { rest: Plan, kinds: [Kind; 24], angles: [Angle; 24], count: Count }
pub type Count = Int where 1 <= it <= 24

pub fn AnyPlan.plan(self) -> Plan {
  var plan = copy @rest
  plan.rig.chain = Chain.of(@angles, @kinds[..@count], @angles[1..@count])
  plan
}
