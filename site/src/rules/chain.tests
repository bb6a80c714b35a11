import ./samples { AnyPlan }

fn sample() -> Chain { Chain.of([5, 0, 2, 1], [:a, :a, :a, :b], [0, 2, 5]) }

expect sample().pins == [0, 1, 2, 5]

test "a hinge goes to the nearest pin, and to the smaller of two that tie" {
  var chain = sample()
  chain.bend(0, 3.6)
  chain.bend(1, 3.5)
  chain.bend(2, -40)
  expect chain.hinges == [5, 2, 0]
}

test "stepping stops at the first and the last pin" {
  var chain = sample()
  chain.step(0, -1)
  chain.step(1, -1)
  chain.step(2, 3)
  expect chain.hinges == [0, 1, 5]
}

test "curling bends the bottom most, and straightening takes the same from each hinge" {
  var chain = Chain.of([0, 1, 2, 3, 4], [:a, :a, :a, :a], [1, 1, 1])
  chain.curl(3)
  expect chain.hinges == [2, 3, 4]
  chain.curl(-3)
  expect chain.hinges == [0, 0, 1]
}

test "removing a pin moves only the hinges that were on it" {
  var chain = sample()
  chain.set_pins([5, 1, 0, 1])
  expect chain.pins == [0, 1, 5] and chain.hinges == [0, 1, 5]
}

test "with one pin left, every hinge is on it" {
  var chain = sample()
  chain.set_pins([5])
  expect chain.pins == [5] and chain.hinges == [5, 5, 5]
}

test "a chain grows and shrinks at the bottom, from one cabinet to twenty-four" {
  var chain = sample()
  chain.add_cabinet()
  expect chain.cabinets == [:a, :a, :a, :b, :b] and chain.hinges == [0, 2, 5, 5]
  for _ in 0..30 { chain.add_cabinet() }
  expect chain.cabinets.size == 24
  for _ in 0..30 { chain.remove_cabinet() }
  expect chain.cabinets == [:a] and chain.hinges.is_empty()
}

fn without(chain: Chain, cabinet: Size) -> Chain {
  var shorter = copy chain
  shorter.take_out(cabinet)
  shorter
}

test "a cabinet goes from the top, the middle or the bottom" {
  pins: List<Angle> = [0, 1, 2, 3, 4, 6]
  chain = Chain.of(pins, [:a, :b, :c, :a], [1, 2, 4])
  expect without(chain, 0) == Chain.of(pins, [:b, :c, :a], [2, 4])
  expect without(chain, 1) == Chain.of(pins, [:a, :c, :a], [3, 4])
  expect without(chain, 2) == Chain.of(pins, [:a, :b, :a], [1, 6])
  expect without(chain, 3) == Chain.of(pins, [:a, :b, :c], [1, 2])
}

test "either of two cabinets can be taken out, but not the only one" {
  pair = Chain.of([5], [:a, :b], [5])
  expect without(pair, 0) == Chain(:b, 5) and without(pair, 1) == Chain(:a, 5)
  expect without(Chain(:c, 5), 0) == Chain(:c, 5)
}

test "angles that add up to no pin go to the nearest, and to the smaller of two that tie" {
  (above, below, joined): (Angle, Angle, Angle) =
    each((3, 3, 5), (2, 5, 7.5), (2, 2, 3), (20, 20, 20))
  pins: List<Angle> = [2, 3, 5, 7.5, 20]
  shorter = without(Chain.of(pins, [:a, :a, :a], [above, below]), 1)
  expect shorter.hinges == [joined] and shorter.pins == pins
}

// The model goes by how far each cabinet is turned from the top one, and not by the hinges.
test "the cabinets that are left keep their bends, as nearly as the pins allow" (sample: AnyPlan) {
  chain = sample.plan().rig.chain
  count = chain.cabinets.size
  if count == 1 { return }
  turns = List.filled_by(count, i => chain.hinges[..i].sum(hinge => hinge.units))
  for gone in 0..count {
    left = List.filled_by(count, i => i).filter(i => i != gone)
    shorter = without(chain, gone)
    expect shorter.cabinets == left.map(i => chain.cabinets[i]) and shorter.pins == chain.pins
    for i, hinge in shorter.hinges {
      bend = turns[left[i + 1]] - turns[left[i]]
      expect chain.pins.min_by(pin => ((pin.units - bend).abs(), pin.units)) == hinge
    }
  }
}

test "a saved chain isn't read if a hinge is off the pins, or is missing" {
  saved = `{"pins":[0,2],"cabinets":["a","b"],"hinges":[2]}`
  expect json.try_decode<Chain>(saved) == Chain.of([0, 2], [:a, :b], [2])
  expect json.try_decode<Chain>(saved.replace("[2]", "[1]")) is none
  expect json.try_decode<Chain>(saved.replace("[2]", "[]")) is none
}
