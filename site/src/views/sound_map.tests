import test_tabs { css }
import ../pages { corners, open_plan }
import ../rules/plan { Plan }
import ../rules/point { Point }
import ../rules/samples { bank, sample_plan }

with test_tabs

// A place is inside an outline if a line straight up from it crosses that an odd number of times.
fn reaches(outline: [Point], distance: F64) -> Bool {
  (x, y) = (62.0 + 6.418 * distance, 298.0 - 17.33 * (bank().ear_at(distance).y + 1.2))
  var is_inside = false
  for i, from in outline {
    to = outline[(i + 1) % outline.size]
    if (from.x < x) != (to.x < x) and from.height_toward(to, x) < y { is_inside = not is_inside }
  }

  is_inside
}

// By the reference, the level is 99.07 dB at 30 m, and 91.11 dB at 40 m.
test "a shade and the fence limit's line cross the crowd where it hears their levels" {
  tab = open_plan(Plan { ..sample_plan(), fence_limit: 91.1 })
  expect tab.texts(css(".key .shade-5")) == ["99"]
  shade = corners(tab, ".contour.shade-5")
  expect reaches(shade, 29.0) and not reaches(shade, 31.0)
  limit = corners(tab, ".limit-contour")
  expect reaches(limit, 39.0) and not reaches(limit, 41.0)
}
