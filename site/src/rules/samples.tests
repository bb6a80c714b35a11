// Values with round numbers, so that tests can work out their answers by hand.
import ./chain { Angle, Chain, Kind }
import ./rig { Frame, Hole, Model, Rig }

// Each cabinet is 40 cm high and 60 cm deep. The frame is as deep, and hole 4 is its middle.
pub fn plain_rig(hinges: [Angle], hole: Hole = 4) -> Rig {
  model = Model { name: "Box", height: 40, depth: 60, weight: 50, spread: 10, level: 120 }
  Rig {
    models: [model, Model { ..model, name: "Heavy", weight: 150 }, model],
    chain: Chain.of([0, 1, 2, 5, 10, 20], List.filled(hinges.size + 1, Kind.a), hinges),
    frame: Frame { weight: 50, spacing: 10, holes: 7, hole },
    hook_height: 10,
  }
}
