// Venues to start from. Each has a first guess at its angles, which leaves room to improve.
import ./chain { Angle, Chain, Kind }
import ./field { Field, Mark }
import ./plan { Plan }
import ./rig { Frame, Hole, HookHeight, Model, Rig }

pub table Example | title: Str {
  festival        | "Festival field"
  amphitheater    | "Hillside amphitheater"
  square          | "Town square"
}

pub fn Example.plan(self) -> Plan {
  match self {
    :festival => Plan {
      title: @title,
      rig: rig(List.filled(10, Kind.a) + [Kind.b, Kind.b], 3, 12, 10),
      field: field([Mark(6, 0), Mark(35, 0), Mark(55, 1), Mark(70, 3), Mark(110, 4)]),
      fence_limit: 88,
    }
    :amphitheater => Plan {
      title: @title,
      rig: rig(List.filled(12, Kind.a) + List.filled(4, Kind.b), 2, 12, 13),
      field: field([Mark(5, 0), Mark(16, 0), Mark(36, 4), Mark(58, 12), Mark(90, 18)]),
      fence_limit: 88,
    }
    :square => Plan {
      title: @title,
      rig: rig(List.filled(8, Kind.c), 2, 11, 6.5),
      field: field([Mark(3, 0), Mark(32, 0), Mark(48, 5)]),
      fence_limit: 85,
    }
  }
}

const pins: List<Angle> = [0, 0.5, 1, 2, 3, 4, 5, 7.5, 10]

const models = [
  Model { name: "Long throw", height: 35, depth: 55, weight: 56, spread: 8, level: 120 },
  Model { name: "Down fill", height: 30, depth: 48, weight: 40, spread: 15, level: 114 },
  Model { name: "Compact", height: 25, depth: 40, weight: 26, spread: 12, level: 112 },
]

fn rig(cabinets: [Kind], angle: Angle, hole: Hole, hook_height: HookHeight) -> Rig {
  Rig {
    models,
    chain: Chain.of(pins, cabinets, List.filled(cabinets.size - 1, angle)),
    frame: Frame { weight: 70, spacing: 4, holes: 32, hole },
    hook_height,
  }
}

fn field(marks: [Mark]) -> Field {
  Field.of(marks) else panic("an example's marks are in order")
}
