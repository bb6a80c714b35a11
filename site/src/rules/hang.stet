// How a rig settles under its own weight. Once it's pinned, it's one rigid body on one hook, so it
// swings until its center of mass is straight below that hook.
import ./chain { Angle }
import ./point { Point }
import ./rig { Rig }

// The frame's holes are this many meters above the top cabinet.
pub const frame_height = 0.12

// A cabinet that aims more than this many degrees down or up, as the sheet shows it, aims backward.
pub const max_aim = 90.0

// One cabinet in the air. `corner` is its top front corner, and `aim` is in radians above the
// horizon.
pub data Cabinet { corner: Point, aim: F64, height: F64, depth: F64 }

pub fn Cabinet.face(self) -> Point { @corner.moved(@aim, up: -@height / 2.0) }
pub fn Cabinet.foot(self) -> Point { @corner.moved(@aim, up: -@height) }
pub fn Cabinet.center(self) -> Point { @face().moved(@aim, ahead: -@depth / 2.0) }

// The sheet rounds an aim to a tenth of a degree.
pub fn Cabinet.aims_forward(self) -> Bool { @aim.to_degrees().abs() <= max_aim + 0.05 }

fn Cabinet.lowest(self) -> F64 {
  @center().y - (@height * @aim.cos().abs() + @depth * @aim.sin().abs()) / 2.0
}

// `tilt` is the frame's aim.
pub data Hang { hook: Point, tilt: F64, center_of_mass: Point, cabinets: List<Cabinet> }

// The height of the lowest corner of any cabinet.
pub fn Hang.lowest(self) -> F64 {
  var lowest = @hook.y
  for cabinet in @cabinets { lowest = min(lowest, cabinet.lowest()) }
  lowest
}

// The place of the first cabinet from the top that aims backward.
pub fn Hang.first_backward(self) -> Size? { @cabinets.find_where(it => not it.aims_forward()) }

pub fn Hang.of(rig: Rig) -> Hang {
  claim result.cabinets.size == rig.chain.cabinets.size
  claim follows_the_rig(result.cabinets, rig, result.tilt)

  level = held_at(rig, 0.0)
  offset = level.hook.minus(level.center_of_mass)
  held_at(rig, offset.x.atan2(offset.y))
}

// Each cabinet has the size that was entered for its own type. The top one aims as the frame does.
// Each other hangs from the foot of the one above, and is turned down by the pin between them.
spec fn follows_the_rig(cabinets: [Cabinet], rig: Rig, tilt: F64) -> Bool {
  every i, cabinet in cabinets {
    model = rig.models[Int(rig.chain.cabinets[i])]
    identical(cabinet.height, F64(model.height) / 100.0)
      and identical(cabinet.depth, F64(model.depth) / 100.0)
      and if i == 0 {
        identical(cabinet.aim, tilt)
      } else {
        is_pinned(cabinets[i - 1], rig.chain.hinges[i - 1], cabinet)
      }
  }
}

spec fn is_pinned(above: Cabinet, pin: Angle, below: Cabinet) -> Bool {
  identical(below.corner, above.foot()) and identical(below.aim, above.aim - F64(pin).to_radians())
}

// Where everything would be if the frame were held at this tilt. The hinges are at the front, so
// each cabinet's top front corner is at the foot of the one above.
fn held_at(rig: Rig, tilt: F64) -> Hang {
  frame = rig.frame
  hook = Point(0.0, F64(rig.hook_height))
  var corner = hook.moved(tilt, ahead: frame.setback(frame.hole), up: -frame_height)
  frame_center = corner.moved(tilt, -frame.setback(frame.holes) / 2.0, frame_height / 2.0)

  var aim = tilt, moment = frame_center.times(F64(frame.weight)), cabinets = List<Cabinet>()
  for i, kind in rig.chain.cabinets {
    invariant cabinets.size == i and follows_the_rig(cabinets, rig, tilt)
    invariant identical(aim, cabinets.last()?.aim else tilt)
    invariant i == 0 or identical(corner, cabinets[i - 1].foot())

    if i > 0 { aim -= F64(rig.chain.hinges[i - 1]).to_radians() }
    model = rig.model(kind)
    (height, depth) = (F64(model.height) / 100.0, F64(model.depth) / 100.0)
    cabinet = Cabinet { corner, aim, height, depth }
    moment = moment.plus(cabinet.center().times(F64(model.weight)))
    corner = cabinet.foot()
    cabinets.push(cabinet)
  }

  Hang { hook, tilt, center_of_mass: moment.times(1.0 / F64(rig.weight())), cabinets }
}
