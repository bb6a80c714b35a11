import ./samples { plain_rig }

fn level_ahead(rig: Rig, meters: F64, degrees_up: F64 = 0.0) -> F64 {
  sound = Sound.of(rig)
  sound.level_at(sound.center.moved(degrees_up.to_radians(), ahead: meters))
}

// The air takes 0.019 dB a meter, on average over the bands.
test "one cabinet loses 20 dB from one meter to ten, and a little to the air" {
  expect level_ahead(plain_rig([]), 1.0).to_fixed(1) == "120.0"
  expect level_ahead(plain_rig([]), 10.0).to_fixed(1) == "99.8"
}

test "far ahead, four cabinets in a line are 12 dB louder than one" {
  gain = level_ahead(plain_rig([0, 0, 0]), 300.0) - level_ahead(plain_rig([]), 300.0)
  expect gain.to_fixed(1) == "12.0"
}

test "behind a cabinet there's only the spill" {
  for side in [179.0, -179.0] {
    expect level_ahead(plain_rig([]), 10.0, degrees_up: side).to_fixed(1) == "73.8"
  }
}

test "a cabinet that's tall enough to hold its beam is 6 dB down at the edge of its spread" {
  var rig = plain_rig([])
  rig.models[0].height = 300
  rig.models[0].spread = 60
  expect (level_ahead(rig, 10.0) - level_ahead(rig, 10.0, degrees_up: 30.0)).to_fixed(0) == "6"
}

test "the gain and each cabinet's own level both count" {
  var rig = plain_rig([])
  rig.chain.set_kind(0, :c)
  rig.models[2].level = 110
  rig.gain = -3
  expect level_ahead(rig, 1.0).to_fixed(1) == "107.0"
}

// The top cabinet is too quiet to count. At 30° up, the lower one is at the edge of its own spread,
// where the top one's would leave only the spill.
test "a cabinet has its own type's spread, and not its neighbor's" {
  var rig = plain_rig([0])
  rig.models[0] = Model { ..rig.models[0], height: 300, spread: 2, level: 30 }
  rig.models[2] = Model { ..rig.models[2], height: 300, spread: 60 }
  rig.chain.set_kind(1, :c)
  drop = level_ahead(rig, 300.0) - level_ahead(rig, 300.0, degrees_up: 30.0)
  expect drop.to_fixed(0) == "6"
}
