// In the sample's drawing, x is 62 + 6.418 × the distance, and y is 298 − 17.33 × (the height +
// 1.2).
import test_tabs { css }
import ../pages { drawn, open_sample }

with test_tabs

test "the ground is drawn through its marks, and the fence is measured at ear height" {
  tab = open_sample()
  ground = tab.attribute(css(".ground"), "points") else ""
  expect ground.contains("126.2,277.2 254.5,277.2 382.9,207.9 703.8,242.6")
  expect drawn(tab, ".fence circle", "cx") == 704 and drawn(tab, ".fence circle", "cy") == 213
}
