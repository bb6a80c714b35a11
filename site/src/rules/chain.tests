fn sample() -> Chain { Chain.of([5, 0, 2, 1], [:a, :a, :a, :b], [0, 2, 5]) }

expect sample().pins == [0, 1, 2, 5]

test "a hinge goes to the nearest pin, and to the smaller of two that tie" {
  var chain = sample()
  chain.bend(0, 3.6)
  chain.bend(1, 3.5)
  chain.bend(2, -40)
  expect chain.hinges == [5, 2, 0]
}

test "stepping stops at the first and the last pin" {
  var chain = sample()
  chain.step(0, -1)
  chain.step(1, -1)
  chain.step(2, 3)
  expect chain.hinges == [0, 1, 5]
}

test "curling bends the bottom most, and straightening takes the same from each hinge" {
  var chain = Chain.of([0, 1, 2, 3, 4], [:a, :a, :a, :a], [1, 1, 1])
  chain.curl(3)
  expect chain.hinges == [2, 3, 4]
  chain.curl(-3)
  expect chain.hinges == [0, 0, 1]
}

test "removing a pin moves only the hinges that were on it" {
  var chain = sample()
  chain.set_pins([5, 1, 0, 1])
  expect chain.pins == [0, 1, 5] and chain.hinges == [0, 1, 5]
}

test "with one pin left, every hinge is on it" {
  var chain = sample()
  chain.set_pins([5])
  expect chain.pins == [5] and chain.hinges == [5, 5, 5]
}

test "a chain grows and shrinks at the bottom, from one cabinet to twenty-four" {
  var chain = sample()
  chain.add_cabinet()
  expect chain.cabinets == [:a, :a, :a, :b, :b] and chain.hinges == [0, 2, 5, 5]
  for _ in 0..30 { chain.add_cabinet() }
  expect chain.cabinets.size == 24
  for _ in 0..30 { chain.remove_cabinet() }
  expect chain.cabinets == [:a] and chain.hinges.is_empty()
}

test "a saved chain isn't read if a hinge is off the pins, or is missing" {
  saved = `{"pins":[0,2],"cabinets":["a","b"],"hinges":[2]}`
  expect json.try_decode<Chain>(saved) == Chain.of([0, 2], [:a, :b], [2])
  expect json.try_decode<Chain>(saved.replace("[2]", "[1]")) is none
  expect json.try_decode<Chain>(saved.replace("[2]", "[]")) is none
}
