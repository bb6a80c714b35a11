// How figures are written.
import ./rules/chain { Degrees }

pub fn pin(angle: Degrees) -> Text {
  places = if angle.units % 100 == 0 { 0 } else if angle.units % 10 == 0 { 1 } else { 2 }
  "{F64(angle).to_fixed(places)}°"
}

// A direction is given in words, since crews don't agree on whether down is plus or minus.
pub fn aim(radians: F64) -> Text {
  size = radians.to_degrees().abs().to_fixed(1)
  if size == "0.0" { "level" } else if radians > 0.0 { "{size}° up" } else { "{size}° down" }
}

expect [pin(10), pin(7.5), pin(0.25)] == ["10°", "7.5°", "0.25°"]
expect [aim(0.1), aim(-0.1), aim(-0.0001)] == ["5.7° up", "5.7° down", "level"]

// The pins' field reads these words back, so a rounded one would change the pins as well as the
// sheet.
test "every pin is written exactly" {
  for units in 0..=2000 {
    angle = Degrees.units(units)
    expect Degrees.read(pin(angle).strip_suffix("°") else "") == angle
  }
}
