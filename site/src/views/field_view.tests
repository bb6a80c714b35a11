// In the sample's drawing, x is 62 + 6.418 × the distance, and y is 298 − 22.92 × (the height +
// 1.2).
import test_tabs { css }
import ../pages { drawn, open_sample }

with test_tabs

test "the ground is drawn through its marks, and the fence is measured at ear height" {
  tab = open_sample()
  ground = tab.attribute(css(".ground"), "points") else ""
  expect ground.contains("126.2,270.5 254.5,270.5 382.9,178.8 703.8,224.6")
  expect drawn(tab, ".fence circle", "cx") == 704 and drawn(tab, ".fence circle", "cy") == 186
}
