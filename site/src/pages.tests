// Helpers for the page tests.
import json
import test_tabs { BrowserTab, css, open_tab }
import ./rules/plan { Plan }
import ./rules/point { Point }
import ./rules/samples { sample_plan }

pub fn open_plan(plan: Plan) -> BrowserTab {
  tab = open_tab("/")
  tab.store(:unsent, "plan", json.encode(plan))
  tab
}

pub fn open_sample() -> BrowserTab { open_plan(sample_plan()) }

pub fn figures(tab: BrowserTab) -> List<Text> { tab.texts(css(".figures .amount")) }

// Reads a numeric attribute of a drawing, to the nearest whole number.
pub fn drawn(tab: BrowserTab, selector: Str, name: Str) -> Int? {
  text = try tab.attribute(css(selector), name)
  (try text.to_float()).round().to_int()
}

// The angles on the close-up, from top to bottom.
pub fn pinned(tab: BrowserTab) -> Text { tab.texts(css("#chain .tag text")).join(" ") }

pub fn enter(tab: BrowserTab, field: Str, text: Str) {
  tab.type(field, text)
  tab.press("tab")
}

// Presses on a part and moves sideways, without letting go.
pub fn pull(tab: BrowserTab, part: Str, pixels: F64) {
  box = tab.bounding_box(part)
  (x, y) = (box.x + box.width / 2.0, box.y + box.height / 2.0)
  tab.point_at(css("html"), x, y)
  tab.pointer_down()
  for share in [0.5, 1.0] { tab.point_at(css("html"), x + pixels * share, y) }
}

// Reads a figure from the pinning sheet, while that's open.
pub fn fact(tab: BrowserTab, name: Str) -> Text? {
  tab.texts(css("dialog .facts dd"))[try tab.texts(css("dialog .facts dt")).find(name)]
}

pub fn saved(tab: BrowserTab) -> Plan {
  json.try_decode<Plan>(tab.stored(:unsent, "plan") else "") else panic("no plan is saved")
}

// Reads the corners of a polygon or a polyline.
pub fn corners(tab: BrowserTab, selector: Str) -> List<Point> {
  points = tab.attribute(css(selector), "points") else ""
  numbers = points.replace(",", " ").words().list().filter_map(word => word.to_float())
  List.filled_by(numbers.size / 2, i => Point(numbers[2 * i], numbers[2 * i + 1]))
}

// Measures how far a cabinet's face leans in a drawing, in degrees below the horizon.
pub fn lean(tab: BrowserTab, selector: Str) -> Text {
  outline = corners(tab, selector)
  (outline[0].x - outline[1].x).atan2(outline[1].y - outline[0].y).to_degrees().to_fixed(0)
}
