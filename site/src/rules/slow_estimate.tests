// The estimate as README.md describes it, for tests to compare with on generated plans. The claims
// on `adopt` take the estimate on trust, so this shares no code or constants with it. It does take
// the cabinets' places from a Hang, which hang.tests measures.
import math { tau }
import ./hang { Hang }
import ./plan { Plan }

// The level at the ears of someone who stands this far from the hook, inside the field's marks.
pub fn heard_at(plan: Plan, distance: F64) -> F64 {
  (rig, cabinets) = (plan.rig, Hang.of(plan.rig).cabinets)
  (x, y) = (distance, ground(plan, distance) + 1.7)
  (top, bottom) = (cabinets[0].face(), cabinets[cabinets.size - 1].face())
  range = (x - (top.x + bottom.x) / 2.0).hypot(y - (top.y + bottom.y) / 2.0)

  var power = 0.0
  for third in 0..=12 {
    hertz = 500.0 * 2.0.pow(F64(third) / 3.0)
    var real = 0.0, imaginary = 0.0
    for i, cabinet in cabinets {
      model = rig.models[Int(rig.chain.cabinets[i])]
      (across, up) = (x - cabinet.face().x, y - cabinet.face().y)
      (sine, cosine) = (cabinet.aim.sin(), cabinet.aim.cos())
      off_axis = (up * cosine - across * sine).atan2(across * cosine + up * sine)
      widening = 0.6 * 343.0 / hertz / (F64(model.height) / 100.0)
      beam = (F64(model.spread) / 2.0).to_radians().hypot(widening)
      share = max(0.5.pow((off_axis / beam).powi(2)), 0.05)
      meters = across.hypot(up)
      pressure = 10.0.pow(F64(model.level) / 20.0) * share / max(meters, 1.0)
      real += pressure * (tau * hertz * meters / 343.0).cos()
      imaginary += pressure * (tau * hertz * meters / 343.0).sin()
    }

    loss = (3.7 + 1.15 * (hertz / 1000.0).powi(2)) * range / 1000.0
    power += real.hypot(imaginary).powi(2) / 10.0.pow(loss / 10.0)
  }

  10.0 * (power / 13.0).log10() + F64(rig.gain)
}

fn ground(plan: Plan, distance: F64) -> F64 {
  marks = plan.field.marks
  var height = F64(marks[0].height)
  for i in 1..marks.size {
    (from, to) = (F64(marks[i - 1].distance), F64(marks[i].distance))
    climbed = ((distance - from) / (to - from)).clamp(0.0, 1.0)
    height += climbed * (F64(marks[i].height) - F64(marks[i - 1].height))
  }

  height
}

pub fn fence_level(plan: Plan) -> F64 {
  heard_at(plan, F64(plan.field.marks[plan.field.marks.size - 1].distance))
}

pub fn field_levels(plan: Plan) -> List<F64> {
  marks = plan.field.marks
  (barrier, back) = (F64(marks[0].distance), F64(marks[marks.size - 2].distance))
  List.filled_by(61, i => heard_at(plan, (barrier * F64(60 - i) + back * F64(i)) / 60.0))
}

pub fn average(plan: Plan) -> F64 { math.sum(field_levels(plan)) / 61.0 }

// The standard deviation, which is worked out here from the differences between listeners.
pub fn unevenness(plan: Plan) -> F64 {
  levels = field_levels(plan)
  squares = levels.flat_map(a => levels.map(b => (a - b).powi(2)))
  (math.sum(squares) / F64(2 * squares.size)).sqrt()
}
