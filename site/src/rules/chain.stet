// The cabinets in the order that they hang, and the angle pinned between each and the next.
import json { Json }

pub const max_cabinets = 24
pub const max_pins = 32

pub type Degrees = Decimal(2)
pub type Angle = Degrees where 0 <= it <= 20, "Enter an angle from 0 to 20°."

pub fn degrees(angle: F64) -> Degrees { Degrees.units((angle * 100.0).round().to_int_clamped()) }

// A rig has up to three kinds of cabinet, whose sizes the technician enters.
pub table Kind | letter: Str {
  a            | "A"
  b            | "B"
  c            | "C"
}

pub Kind is Json

// Cabinets go from top to bottom, and hinge `i` joins cabinet `i` to the one below it.
pub type Chain {
  pub readonly pins: List<Angle>,
  pub readonly cabinets: List<Kind>,
  pub readonly hinges: List<Angle>,
} where 1 <= pins.size <= max_pins and hinges.size < max_cabinets
  // Every hinge uses one of the entered pin angles.
  claim every hinge in @hinges { @pins.has(hinge) }
  claim @cabinets.size == @hinges.size + 1
  claim every later in 0..@pins.size {
    every earlier in 0..later { @pins[earlier] < @pins[later] }
  }

pub Chain is Json

pub fn Chain.new(top: Kind, pin: Angle) -> Chain {
  Chain { pins: [pin], cabinets: [top], hinges: [] }
}

fn gap(a: Degrees, b: Degrees) -> Degrees {
  if a < b { b - a } else { a - b }
}

spec fn is_as_near(angle: Degrees, other: Degrees, wanted: Degrees) -> Bool {
  (angle.units - wanted.units).abs() <= (other.units - wanted.units).abs()
}

// Of two pins that are equally near, this returns the first.
fn nearest(pins: [Angle], wanted: Degrees) -> Angle {
  require pins.size >= 1
  claim pins.has(result)
  claim every pin in pins { gap(result, wanted) <= gap(pin, wanted) }

  pins.min_by(pin => gap(pin, wanted)) else panic("there is always a pin")
}

// Puts one hinge on the pin that's nearest to `wanted`.
pub fn Chain.bend(edit self, hinge: Size, wanted: Degrees) {
  require hinge < @hinges.size
  claim @pins == old @pins and @cabinets == old @cabinets
  claim every pin in @pins {
    if pin == wanted { @hinges[hinge] == wanted }
  }

  claim every pin in @pins { is_as_near(@hinges[hinge], pin, wanted) }
  claim every other in 0..@hinges.size { other == hinge or @hinges[other] == old @hinges[other] }

  @hinges[hinge] = nearest(@pins, wanted)
}

// Returns none unless there's one angle for each hinge, and each is one of the pins.
pub fn Chain.with_hinges(self, hinges: [Angle]) -> Chain? {
  if hinges.size != @hinges.size or not hinges.all(hinge => @pins.has(hinge)) { return none }
  Chain { ..copy self, hinges }
}

// Returns the place in `pins` of the pin that a hinge is on.
pub fn Chain.pin_index(self, hinge: Size) -> Size {
  @pins.find(@hinges[hinge]) else panic("every hinge is on a pin")
}

// Moves one hinge along the pins, and stops at the first or the last.
pub fn Chain.step(edit self, hinge: Size, steps: Int) {
  @bend(hinge, @pins[(@pin_index(hinge) + steps).clamp(0, @pins.size - 1)])
}

// Bends the whole chain. Curling moves the bottom hinge along by `steps` pins, and each one above
// by fewer, which makes a J. Negative steps straighten every hinge alike.
pub fn Chain.curl(edit self, steps: Int) {
  count = @hinges.size
  for i in 0..count {
    @step(i, if steps > 0 { (steps * (i + 1) + count / 2) / count } else { steps })
  }
}

// Adds a copy of the bottom cabinet and its hinge, unless the chain is full.
pub fn Chain.add_cabinet(edit self) {
  claim @cabinets.size == min(old @cabinets.size + 1, max_cabinets)
  claim is_top_of(old self, self)

  if @cabinets.size == max_cabinets { return }
  @hinges.push(@hinges.last() else @pins[0])
  @cabinets.push(@cabinets[@cabinets.size - 1])
}

// Takes off the bottom cabinet, unless it's the only one.
pub fn Chain.remove_cabinet(edit self) {
  claim @cabinets.size == max(old @cabinets.size - 1, 1)
  claim is_top_of(self, old self)

  if @cabinets.size == 1 { return }
  @hinges.pop()
  @cabinets.pop()
}

spec fn is_top_of(short: Chain, long: Chain) -> Bool {
  short.pins == long.pins
    and short.cabinets == long.cabinets[..short.cabinets.size]
    and short.hinges == long.hinges[..short.hinges.size]
}

// The angle between a cabinet's two neighbors. It's none for the top and the bottom cabinet.
pub fn Chain.bend_across(self, cabinet: Size) -> Degrees? {
  if 0 < cabinet < @hinges.size { @hinges[cabinet - 1] + @hinges[cabinet] } else { none }
}

// Takes out one cabinet, unless it's the only one. Its neighbors are joined at the angle that was
// between them, or at the nearest pin if there's none for that.
pub fn Chain.take_out(edit self, cabinet: Size) {
  require cabinet < @cabinets.size
  spec was = old self
  claim @pins == was.pins

  // Just the chosen cabinet goes, and the others keep their types and their order.
  claim if was.cabinets.size == 1 {
    self == was
  } else {
    @cabinets == was.cabinets[..cabinet] + was.cabinets[cabinet + 1..]
  }

  // Two cabinets that are still joined keep their angle, whether they're above it or below.
  claim every i, hinge in @hinges {
    if i + 1 < cabinet { hinge == was.hinges[i] }
  }

  claim every i, hinge in @hinges {
    if i >= cabinet { hinge == was.hinges[i + 1] }
  }

  // No pin would have kept the lower part of the curve nearer to where it was.
  claim if 0 < cabinet < was.hinges.size {
    sum = was.hinges[cabinet - 1].units + was.hinges[cabinet].units
    every pin in @pins {
      (@hinges[cabinet - 1].units - sum).abs() <= (pin.units - sum).abs()
    }
  }

  if cabinet == @hinges.size { return @remove_cabinet() }
  if @bend_across(cabinet) is some(sum) { @bend(cabinet - 1, sum) }
  @hinges.remove(cabinet)
  @cabinets.remove(cabinet)
}

pub fn Chain.set_kind(edit self, cabinet: Size, kind: Kind) { @cabinets[cabinet] = kind }

// The pins may be in any order, with repeats. A hinge whose pin has gone moves to the nearest one.
pub fn Chain.set_pins(edit self, entered: [Angle]) {
  require 1 <= entered.size <= max_pins
  claim every angle: Angle { @pins.has(angle) == entered.has(angle) }
  claim @cabinets == old @cabinets
  claim every i, hinge in old @hinges {
    if entered.has(hinge) { @hinges[i] == hinge }
  }

  claim every i, hinge in old @hinges {
    every pin in entered { is_as_near(@hinges[i], pin, hinge) }
  }

  var pins = List<Angle>()
  for pin in entered {
    if not pins.has(pin) {
      pins.insert(pins.find_where(other => other > pin) else pins.size, pin)
    }
  }

  @hinges = @hinges.map(hinge => nearest(pins, hinge))
  @pins = pins
}

// Builds a chain from top to bottom, with each hinge as near to its angle as the pins allow.
pub fn Chain.of(pins: [Angle], cabinets: [Kind], hinges: [Angle]) -> Chain {
  require pins.size >= 1 and hinges.size + 1 == cabinets.size <= max_cabinets

  var chain = Chain(cabinets[0], pins[0])
  chain.set_pins(pins)
  for i, angle in hinges {
    chain.add_cabinet()
    chain.set_kind(i + 1, cabinets[i + 1])
    chain.bend(i, angle)
  }

  chain
}
