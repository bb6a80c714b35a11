import ./section
import ../rules/samples { plain_plan, sample_plan }

expect shades(plain_plan([])) == [84, 87, 90, 93, 96, 99, 102, 105, 108]

test "a contour runs through points that have its level" {
  plan = sample_plan()
  sound = Sound.of(plan.rig)
  glow = Glow(sound, section.plot_for(plan, Point(780.0, 320.0)))
  in_field = glow.contour(96.0).filter(point => point.x > 10.0)
  expect in_field.size > 10
  for point in in_field { expect (sound.level_at(point) - 96.0).abs() < 0.2 }
}
