// The rows of the pinning sheet.
import fields { Fields }
import ./chain { Angle, Kind }
import ./hang { Hang }
import ./rig { Rig }

// `pin` is the angle between this cabinet and the one above. The top one is bolted to the frame, so
// it has none. `aim` is in radians, and `height` is that of the middle of its face.
pub data Row is Fields {
  key number: Int,
  kind: Kind,
  name: Text,
  pin: Angle?,
  aim: F64,
  height: F64,
}

pub fn rows(rig: Rig) -> List<Row> {
  // Each cabinet is listed once, from top to bottom.
  claim result.size == rig.chain.cabinets.size
  claim every i, row in result {
    row.number == i + 1
      and row.kind == rig.chain.cabinets[i]
      and row.name == rig.models[Int(row.kind)].name
  }

  claim result[0].pin is none
  claim every i, hinge in rig.chain.hinges { result[i + 1].pin == hinge }

  // The crew is never asked for a pin that it doesn't have.
  claim every row in result {
    if row.pin is some(pin) { rig.chain.pins.has(pin) }
  }

  // A row's aim and height are those of its own cabinet in the air.
  claim every i, cabinet in Hang.of(rig).cabinets {
    identical(result[i].aim, cabinet.aim) and identical(result[i].height, cabinet.face().y)
  }

  // Every rig has a sheet.
  claim terminates
  claim never panics

  hung = Hang.of(rig).cabinets
  List.filled_by(rig.chain.cabinets.size, i => {
    kind = rig.chain.cabinets[i]
    Row {
      number: i + 1,
      kind,
      name: rig.model(kind).name,
      pin: if i == 0 { none } else { rig.chain.hinges[i - 1] },
      aim: hung[i].aim,
      height: hung[i].face().y,
    }
  })
}
