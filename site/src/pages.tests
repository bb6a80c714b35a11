// Helpers for the page tests.
import json
import test_tabs { BrowserTab, becomes_true, css, open_tab }
import ./rules/plan { Plan }
import ./rules/point { Point }
import ./rules/rig { Loudness, Tenths }
import ./rules/samples { sample_plan }

// Opening the page

pub fn open_plan(plan: Plan) -> BrowserTab {
  tab = open_tab("/")
  tab.store(:unsent, "plan", json.encode(plan))
  tab
}

pub fn open_sample() -> BrowserTab { open_plan(sample_plan()) }

pub fn open_with_limit(fence_limit: Loudness) -> BrowserTab {
  open_plan(Plan { ..sample_plan(), fence_limit })
}

// Using it

pub fn enter(tab: BrowserTab, field: Str, text: Str) {
  tab.type(field, text)
  tab.press("tab")
}

// Presses on a part and moves sideways, without letting go.
pub fn pull(tab: BrowserTab, part: Str, pixels: F64) {
  box = tab.bounding_box(part)
  (x, y) = (box.x + box.width / 2.0, box.y + box.height / 2.0)
  tab.point_at(css("html"), x, y)
  tab.pointer_down()
  for share in [0.5, 1.0] { tab.point_at(css("html"), x + pixels * share, y) }
}

// Presses on the field's drawing at the first of these places, and moves through the others without
// letting go. It passes halfway to each, as a hand would.
pub fn hold(tab: BrowserTab, path: [(F64, F64)]) {
  tab.point_at(css("#field"), path[0].0, path[0].1)
  tab.pointer_down()
  for i in 1..path.size {
    (from, to) = (path[i - 1], path[i])
    tab.point_at(css("#field"), (from.0 + to.0) / 2.0, (from.1 + to.1) / 2.0)
    tab.point_at(css("#field"), to.0, to.1)
  }
}

pub fn choose_file(tab: BrowserTab, contents: [u8]) {
  tab.add_file("other.json", "application/json", contents)
  tab.type("Plan file", "other.json")
}

// Starts a search by this button, and waits for its outcome.
pub fn search(tab: BrowserTab, button: Str = "Propose angles") {
  tab.click(button)
  expect becomes_true(10s, () => tab.is_visible("Keep mine"))
}

// Reading it

pub fn saved(tab: BrowserTab) -> Plan {
  json.try_decode<Plan>(tab.stored(:unsent, "plan") else "") else panic("no plan is saved")
}

pub fn figures(tab: BrowserTab) -> List<Text> { tab.texts(css(".figures .amount")) }

// The angles on the close-up, from top to bottom.
pub fn pinned(tab: BrowserTab) -> Text { tab.texts(css("#chain .tag text")).join(" ") }

// The messages that have popped up.
pub fn news(tab: BrowserTab) -> List<Text> {
  tab.texts(css(".toast")).map(it => it.replace(" ×", ""))
}

// The lines and the buttons of the proposal's bar.
pub fn said(tab: BrowserTab) -> List<Text> { tab.texts(css(".bar b, .bar small")) }
pub fn buttons(tab: BrowserTab) -> List<Text> { tab.texts(css(".bar button")) }

// The level that the "Want" button names.
pub fn suggested(tab: BrowserTab) -> Loudness {
  label = buttons(tab).first_where(it => it.starts_with("Want ")) else panic("there's no button")
  Tenths.read(label.words().list()[1]) else panic("it names no level")
}

// Reading the pinning sheet, while that shows

pub fn fact(tab: BrowserTab, name: Str) -> Text? {
  tab.texts(css("dialog .facts dd"))[try tab.texts(css("dialog .facts dt")).find(name)]
}

// These are in the sheet's own order.
pub type Column = number | cabinet | pin | aim | height

pub fn column(tab: BrowserTab, which: Column) -> List<Text> {
  tab.texts(css(".pinning-sheet td:nth-child({Int(which) + 1})"))
}

// Measuring the drawings

// Reads a numeric attribute of a drawing, to the nearest whole number.
pub fn drawn(tab: BrowserTab, selector: Str, name: Str) -> Int? {
  text = try tab.attribute(css(selector), name)
  (try text.to_float()).round().to_int()
}

// Reads the corners of a polygon or a polyline.
pub fn corners(tab: BrowserTab, selector: Str) -> List<Point> {
  points = tab.attribute(css(selector), "points") else ""
  numbers = points.replace(",", " ").words().list().filter_map(word => word.to_float())
  List.filled_by(numbers.size / 2, i => Point(numbers[2 * i], numbers[2 * i + 1]))
}

// Measures how far a cabinet's face leans in a drawing, in degrees below the horizon.
pub fn lean(tab: BrowserTab, selector: Str) -> Text {
  outline = corners(tab, selector)
  (outline[0].x - outline[1].x).atan2(outline[1].y - outline[0].y).to_degrees().to_fixed(0)
}
