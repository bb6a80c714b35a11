// The rows of the pinning sheet.
import fields { Fields }
import ./chain { Angle, Kind }
import ./hang { Hang }
import ./plan { Plan }

// `pin` is the angle between this cabinet and the one above. The top one is bolted to the frame, so
// it has none. `aim` is in radians, and `height` is that of the middle of its face above the
// ground below the hook.
pub data Row is Fields {
  key number: Int,
  kind: Kind,
  name: Text,
  pin: Angle?,
  aim: F64,
  height: F64,
}

pub fn rows(plan: Plan) -> List<Row> {
  // Each cabinet is listed once, from top to bottom.
  claim result.size == plan.rig.chain.cabinets.size
  claim every i, row in result {
    row.number == i + 1
      and row.kind == plan.rig.chain.cabinets[i]
      and row.name == plan.rig.models[Int(row.kind)].name
  }

  claim result[0].pin is none
  claim every i, hinge in plan.rig.chain.hinges { result[i + 1].pin == hinge }

  // The crew is never asked for a pin that it doesn't have.
  claim every row in result {
    if row.pin is some(pin) { plan.rig.chain.pins.has(pin) }
  }

  // A row's aim and height are those of its own cabinet in the air, over ground that's level with
  // the barrier.
  claim every i, cabinet in Hang.of(plan.rig).cabinets {
    identical(result[i].aim, cabinet.aim)
      and identical(result[i].height, cabinet.face().y - F64(plan.field.marks[0].height))
  }

  // Every plan has a sheet.
  claim terminates
  claim never panics

  hung = Hang.of(plan.rig).cabinets
  List.filled_by(plan.rig.chain.cabinets.size, i => {
    kind = plan.rig.chain.cabinets[i]
    Row {
      number: i + 1,
      kind,
      name: plan.rig.model(kind).name,
      pin: if i == 0 { none } else { plan.rig.chain.hinges[i - 1] },
      aim: hung[i].aim,
      height: hung[i].face().y - F64(plan.field.ground_below_hook()),
    }
  })
}
