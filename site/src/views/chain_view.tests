import test_tabs { BrowserTab, css }
import ../pages { drawn, open_plan, pinned }
import ../rules/samples { plain_plan }

with test_tabs

// Measures how far a cabinet's face leans in the drawing, in degrees below the horizon.
fn lean(tab: BrowserTab, kind: Str) -> Text {
  points = tab.attribute(css(".kind-{kind} .grille"), "points") else ""
  numbers = points.replace(",", " ").words().list().filter_map(word => word.to_float())
  (numbers[0] - numbers[2]).atan2(numbers[3] - numbers[1]).to_degrees().to_fixed(0)
}

test "the chain is drawn at its true angles, with its weight below the hook" {
  var plan = plain_plan([1, 2, 5], hole: 6)
  plan.rig.chain.set_kind(3, :c)
  tab = open_plan(plan)
  expect tab.texts(css(".cabinet text")) == ["1", "2", "3", "4"]
  expect pinned(tab) == "1° 2° 5°"
  expect lean(tab, "c") == "22"
  expect drawn(tab, ".hook", "cx") is some(x) and drawn(tab, ".plumb circle", "cx") == x
}
