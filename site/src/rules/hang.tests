import ./chain { Angle }
import ./samples { plain_rig }

fn tilt_of(rig: Rig) -> Text { Hang.of(rig).tilt.to_degrees().to_fixed(2) }

test "a straight chain that's hooked over its middle hangs level" {
  hang = Hang.of(plain_rig([0, 0]))
  expect hang.tilt.abs() < 1e-9
  expect hang.lowest().to_fixed(3) == "8.680"
}

// The center of mass is (6 + 32) / 2 = 19 cm below the holes, and 30 cm from either end.
test "a hook at the back tips the chain down, and one at the front tips it up" {
  expect tilt_of(plain_rig([], hole: 7)) == "-57.65"
  expect tilt_of(plain_rig([], hole: 1)) == "57.65"
}

// The lower cabinet's center is 5.03 cm behind the hook and 60.53 cm below it, with the frame
// level.
test "bending a hinge tips the frame up, and a heavier cabinet tips it further" {
  var rig = plain_rig([20])
  expect tilt_of(rig) == "2.92"
  expect Hang.of(rig).cabinets[1].aim.to_degrees().to_fixed(2) == "-17.08"
  rig.chain.set_kind(1, :b)
  expect tilt_of(rig) == "3.93" and rig.weight() == 250
}

test "any rig settles where its weight is lowest, straight below the hook" (rig: Rig) {
  hang = Hang.of(rig)
  expect hang.center_of_mass.x.abs() < 1e-9
  for nudge in [-0.01, 0.01] {
    expect held_at(rig, hang.tilt + nudge).center_of_mass.y > hang.center_of_mass.y
  }
}

test "each cabinet aims below the one above it by its pin's angle" (angles: [Angle; 8]) {
  rig = plain_rig(angles)
  cabinets = Hang.of(rig).cabinets
  for i, hinge in rig.chain.hinges {
    expect ((cabinets[i].aim - cabinets[i + 1].aim).to_degrees() - F64(hinge)).abs() < 1e-9
  }
}
