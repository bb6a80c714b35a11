// The figures that a plan is judged by. They're rounded here, once, so that what the page shows is
// what it decides by.
import math
import ./field { Field }
import ./plan { Plan }
import ./rig { Rig, Tenths }
import ./sound { Sound }

const listener_count = 61

pub type Hundredths = Decimal(2)

pub data Listener { distance: F64, level: F64 }

// The listeners are evenly spaced from the barrier to the back, and `unevenness` is the standard
// deviation of their levels. `fence` is rounded up, so rounding never brings it within a limit.
pub data Coverage {
  listeners: List<Listener>,
  average: Tenths,
  unevenness: Hundredths,
  fence: Tenths,
}

// The gain is added after rounding, so a step of gain moves both figures by exactly that step.
pub fn Coverage.of(plan: Plan) -> Coverage {
  estimate(Rig { ..plan.rig, gain: 0 }, plan.field).louder_by(plan.rig.gain)
}

pub fn Coverage.louder_by(self, gain: Tenths) -> Coverage {
  Coverage {
    listeners: @listeners.map(it => Listener { ..it, level: it.level + F64(gain) }),
    average: @average + gain,
    unevenness: @unevenness,
    fence: @fence + gain,
  }
}

fn estimate(rig: Rig, field: Field) -> Coverage {
  sound = Sound.of(rig)
  (front, back) = (F64(field.barrier().distance), F64(field.back().distance))
  listeners = List.filled_by(listener_count, i => {
    distance = front + (back - front) * F64(i) / F64(listener_count - 1)
    Listener { distance, level: sound.level_at(field.ear_at(distance)) }
  })

  average = mean(listeners.map(it => it.level))
  deviation = mean(listeners.map(it => (it.level - average).powi(2))).sqrt()
  fence = sound.level_at(field.ear_at(F64(field.fence().distance)))
  Coverage {
    listeners,
    average: Tenths.units(whole((average * 10.0).round())),
    unevenness: Hundredths.units(whole((deviation * 100.0).round())),
    fence: Tenths.units(whole((fence * 10.0).ceil())),
  }
}

pub fn Coverage.front(self) -> F64 { @listeners[0].level }
pub fn Coverage.back(self) -> F64 { @listeners[@listeners.size - 1].level }

fn mean(values: [F64]) -> F64 { math.sum(values) / F64(values.size) }

// No float comes to 4,000 dB either way, so every finite level fits, and two can be subtracted.
fn whole(rounded: F64) -> i32 {
  units = rounded.to_int() else panic("a level isn't a finite number")
  i32(units)
}
