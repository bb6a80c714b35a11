// How loud a hanging rig is at any point. Each cabinet is a source with a beam. Their waves are
// added with their phases, which is why a straight stretch of the chain throws farther than a bent
// one. The ground, the wind and anything that's in the way are left out.
import math { tau }
import ./hang { Cabinet, Hang }
import ./point { Point }
import ./rig { Model, Rig }

const speed_of_sound = 343.0

// However far off its axis, a cabinet still sends this share of its pressure, which is -26 dB.
const spill = 0.05

// `absorption` is what the air takes, in decibels for each meter.
type Band { wavelength: F64, absorption: F64 }

// The thirds of an octave from 500 Hz to 8 kHz, which all start out equally loud.
const bands: List<Band> = List.filled_by(13, i => Band.at(0.5 * (F64(i) / 3.0).exp2()))

// The absorption is a rough fit for air at 20 °C and 70% humidity.
fn Band.at(kilohertz: F64) -> Band {
  Band {
    wavelength: speed_of_sound / (1000.0 * kilohertz),
    absorption: (3.7 + 1.15 * kilohertz * kilohertz) / 1000.0,
  }
}

// `beams` has, for each band, the angle off the axis at which the pressure has halved.
type Source { at: Point, aim: F64, pressure: F64, beams: List<F64> }

fn Source.new(cabinet: Cabinet, model: Model, gain: F64) -> Source {
  half_spread = F64(model.spread).to_radians() / 2.0
  Source {
    at: cabinet.face(),
    aim: cabinet.aim,
    pressure: 10.0.pow((F64(model.level) + gain) / 20.0),
    // A cabinet can't hold a wave that's long for its height, so low notes spread further.
    beams: bands.map(band => half_spread.hypot(0.6 * band.wavelength / cabinet.height)),
  }
}

pub type Sound { sources: List<Source>, pub readonly center: Point }

pub fn Sound.of(rig: Rig) -> Sound {
  // Each cabinet plays once, from where it hangs, and by the figures of its own type.
  claim result.sources.size == rig.chain.cabinets.size
  claim every i, source in result.sources {
    model = rig.models[Int(rig.chain.cabinets[i])]
    identical(source, Source(Hang.of(rig).cabinets[i], model, F64(rig.gain)))
  }

  cabinets = Hang.of(rig).cabinets
  sources = List.filled_by(cabinets.size, i => {
    Source(cabinets[i], rig.model(rig.chain.cabinets[i]), F64(rig.gain))
  })

  center = sources[0].at.halfway_to(sources[sources.size - 1].at)
  Sound { sources, center }
}

// Returns the level in decibels.
pub fn Sound.level_at(self, ear: Point) -> F64 {
  var real = List.filled(bands.size, 0.0), imaginary = List.filled(bands.size, 0.0)
  for source in @sources {
    path = ear.minus(source.at)
    distance = path.length()
    off_axis = (path.y.atan2(path.x) - source.aim + tau / 2.0).floor_mod(tau) - tau / 2.0

    // A cabinet's level is only known from one meter out.
    on_axis = source.pressure / max(distance, 1.0)
    for i, band in bands {
      beams_off = off_axis / source.beams[i]
      pressure = on_axis * max((-beams_off * beams_off).exp2(), spill)
      phase = tau * distance / band.wavelength
      real[i] += pressure * phase.cos()
      imaginary[i] += pressure * phase.sin()
    }
  }

  range = ear.minus(@center).length()
  var power = 0.0
  for i, band in bands {
    surviving = 10.0.pow(-band.absorption * range / 10.0)
    power += (real[i] * real[i] + imaginary[i] * imaginary[i]) * surviving
  }

  10.0 * (power / F64(bands.size)).log10()
}
