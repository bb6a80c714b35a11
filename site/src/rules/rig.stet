// Everything that hangs from the hook: the frame, and the chain of cabinets below it.
import json { Json }
import ./chain { Chain, Kind }

pub type Tenths = Decimal(1)

pub type Centimeters = Tenths where 10 <= it <= 300, "Enter a size from 10 to 300 cm."
pub type Kilograms = Tenths where 1 <= it <= 500, "Enter a weight from 1 to 500 kg."
pub type Spread = Tenths where 1 <= it <= 60, "Enter a spread from 1 to 60°."
pub type Loudness = Tenths where 30 <= it <= 150, "Enter a level from 30 to 150 dB."
pub type Gain = Tenths where -60 <= it <= 12, "Enter a gain from -60 to 12 dB."
pub type HookHeight = Tenths where 2 <= it <= 40, "Enter a height from 2 to 40 m."
pub type HoleSpacing = Tenths where 1 <= it <= 10, "Enter a spacing from 1 to 10 cm."
pub type Hole = Int where 1 <= it <= 60, "Enter a whole number from 1 to 60."

pub const least_gain: Gain = -60

// One kind of cabinet. Its sound has fallen by 6 dB at the edges of its vertical `spread`, and
// `level` is how loud it plays at one meter, straight ahead.
pub data Model is Json {
  name: Text,
  height: Centimeters,
  depth: Centimeters,
  weight: Kilograms,
  spread: Spread,
  level: Loudness,
}

// The bar that the top cabinet is bolted to. The hook goes in one of its holes, the first of which
// is over the cabinet's front edge.
pub data Frame { weight: Kilograms, spacing: HoleSpacing, holes: Hole, hole: Hole }
  where hole <= holes

pub Frame is Json

// Moves the hook to this hole, or to the nearest one that the frame has.
pub fn Frame.hook_at(edit self, hole: Int) { @hole = hole.clamp(1, @holes) }

pub fn Frame.set_holes(edit self, holes: Hole) {
  self = Frame { ..self, holes, hole: min(@hole, holes) }
}

// How far behind the front edge a hole is, in meters.
pub fn Frame.setback(self, hole: Int) -> F64 { F64(hole - 1) * F64(@spacing) / 100.0 }

pub data Rig is Json {
  models: [Model; 3],
  chain: Chain,
  frame: Frame,
  hook_height: HookHeight,
  gain: Gain = 0,
}

pub fn Rig.model(self, kind: Kind) -> read Model { @models[Int(kind)] }

// The load on the hook, in kilograms.
pub fn Rig.weight(self) -> Tenths {
  var total: Tenths = @frame.weight
  for kind in @chain.cabinets { total += @model(kind).weight }
  total
}
