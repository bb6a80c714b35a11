import math
import ./chain { Angle }
import ./samples { AnyPlan, mixed_plan, plain_rig }
import ../words

fn tilt_of(rig: Rig) -> Text { Hang.of(rig).tilt.to_degrees().to_fixed(2) }

test "a straight chain that's hooked over its middle hangs level" {
  hang = Hang.of(plain_rig([0, 0]))
  expect hang.tilt.abs() < 1e-9
  expect hang.lowest().to_fixed(3) == "8.680"
}

// The center of mass is (6 + 32) / 2 = 19 cm below the holes, and 30 cm from either end.
test "a hook at the back tips the chain down, and one at the front tips it up" {
  expect tilt_of(plain_rig([], hole: 7)) == "-57.65"
  expect tilt_of(plain_rig([], hole: 1)) == "57.65"
}

// The lower cabinet's center is 5.03 cm behind the hook and 60.53 cm below it, with the frame
// level.
test "bending a hinge tips the frame up, and a heavier cabinet tips it further" {
  var rig = plain_rig([20])
  expect tilt_of(rig) == "2.92"
  expect Hang.of(rig).cabinets[1].aim.to_degrees().to_fixed(2) == "-17.08"
  rig.chain.set_kind(1, :b)
  expect tilt_of(rig) == "3.93" and rig.weight() == 250
}

test "any rig settles where its weight is lowest, straight below the hook" (rig: Rig) {
  hang = Hang.of(rig)
  expect hang.center_of_mass.x.abs() < 1e-9
  for nudge in [-0.01, 0.01] {
    expect held_at(rig, hang.tilt + nudge).center_of_mass.y > hang.center_of_mass.y
  }
}

test "each cabinet aims below the one above it by its pin's angle" (angles: [Angle; 8]) {
  rig = plain_rig(angles)
  cabinets = Hang.of(rig).cabinets
  for i, hinge in rig.chain.hinges {
    expect ((cabinets[i].aim - cabinets[i + 1].aim).to_degrees() - F64(hinge)).abs() < 1e-9
  }
}

// With the frame level, its center is 6 cm below the hook. The cabinets' centers are 5 cm ahead and
// 29.5 cm below, and then 15 cm ahead and 57 cm below. So the moments are 45 × 5 + 15 × 15 = 450
// ahead, and 50 × 6 + 45 × 29.5 + 15 × 57 = 2482.5 down.
test "shallow cabinets move the weight forward, and tip the frame down" {
  var rig = plain_rig([0])
  rig.models = mixed_plan().rig.models
  rig.chain.set_kind(0, :b)
  rig.chain.set_kind(1, :c)
  expect tilt_of(rig) == "-10.27"
}

test "a chain of mixed sizes hangs as the reference's does" {
  hang = Hang.of(mixed_plan().rig)
  expect hang.tilt.to_degrees().to_fixed(3) == "-4.618"
  expect hang.lowest().to_fixed(3) == "7.992"
}

// This doesn't build a hang. It measures one against what was entered, and only one can pass.
test "any chain has its cabinets' sizes and its pins' angles, and balances" (sample: AnyPlan) {
  rig = sample.plan().rig
  (frame, hang) = (rig.frame, Hang.of(rig))
  spacing = F64(frame.spacing) / 100.0
  hook = Point(0.0, F64(rig.hook_height))

  var aim = hang.tilt, joint = beside(hook, aim, F64(frame.hole - 1) * spacing, 0.12)
  var masses: List<(F64, Point)> = [
    (F64(frame.weight), beside(joint, aim, -F64(frame.holes - 1) * spacing / 2.0, -0.06)),
  ]

  var corners: List<Point> = [hook]
  expect hang.cabinets.size == rig.chain.cabinets.size
  for i, cabinet in hang.cabinets {
    model = rig.models[Int(rig.chain.cabinets[i])]
    (height, depth) = (F64(model.height) / 100.0, F64(model.depth) / 100.0)
    if i > 0 { aim -= F64(rig.chain.hinges[i - 1]).to_radians() }
    expect (cabinet.aim - aim).abs() < 1e-9 and is_near(cabinet.corner, joint)
    expect is_near(cabinet.face(), beside(joint, aim, 0.0, height / 2.0))
    masses.push((F64(model.weight), beside(joint, aim, -depth / 2.0, height / 2.0)))
    for ahead in [0.0, -depth] {
      for down in [0.0, height] { corners.push(beside(joint, aim, ahead, down)) }
    }

    joint = beside(joint, aim, 0.0, height)
  }

  // The weight is straight below the hook, and not poised above it.
  expect math.sum(masses.map(((weight, at)) => weight * at.x)).abs() < 1e-6
  expect math.sum(masses.map(((weight, at)) => weight * (at.y - hook.y))) < 0.0
  expect (math.sum(masses.map(((weight, _)) => weight)) - F64(rig.weight())).abs() < 1e-6
  expect corners.all(corner => corner.y > hang.lowest() - 1e-9)
  expect corners.any(corner => corner.y < hang.lowest() + 1e-9)
}

// This is kept apart from Point.moved, so that a slip there isn't also here.
fn beside(from: Point, aim: F64, ahead: F64, down: F64) -> Point {
  (length, direction) = (ahead.hypot(down), aim - down.atan2(ahead))
  Point(from.x + length * direction.cos(), from.y + length * direction.sin())
}

fn is_near(a: Point, b: Point) -> Bool { (a.x - b.x).hypot(a.y - b.y) < 1e-9 }

fn is_shown_past_90(aim: F64) -> Bool {
  (words.aim(aim).cut_text("°").0.to_float() else 0.0) > 90.0
}

test "a cabinet aims backward from the very float that the sheet shows as 90.1°, down or up" {
  var cabinet = Hang.of(plain_rig([])).cabinets[0], shown = Set<Bool>()
  cabinet.aim = each(90.05, -90.05).to_radians() - 1e-14
  for _ in 0..100 {
    cabinet.aim = cabinet.aim.nextafter(2.0)
    expect cabinet.aims_forward() == not is_shown_past_90(cabinet.aim)
    shown.add(cabinet.aims_forward())
  }

  expect shown.size == 2
}

test "the first backward cabinet is the first that the sheet shows past 90.0°" (sample: AnyPlan) {
  hang = Hang.of(sample.plan().rig)
  expect hang.first_backward() == hang.cabinets.find_where(it => is_shown_past_90(it.aim))
}
