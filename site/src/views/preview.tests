// How a proposal is drawn in blue, in the close-up, the field and the chart.
import test_tabs { BrowserTab, css }
import ../pages { corners, open_plan, saved, search }
import ../rules/coverage { Coverage }
import ../rules/plan { HookRange, Plan }
import ../rules/rig { HookHeight }
import ../rules/samples { sample_plan }

with test_tabs

// Returns where a tower's foot and its hook are drawn.
fn tower(tab: BrowserTab, selector: Str) -> (F64, F64) {
  path = tab.attribute(css(selector), "d") else ""
  numbers = path.words().list().filter_map(word => word.to_float())
  (numbers[1], numbers[2] + 9.0)
}

fn line_height(tab: BrowserTab, line: Str) -> F64 {
  tab.attribute(css(line), "y1")?.to_float() else panic("the line isn't drawn")
}

// Reads a curve off the chart by its two lines, the wanted 85 dB and the limit of 100 dB.
fn levels(tab: BrowserTab, curve: Str) -> List<F64> {
  (wanted, limit) = (line_height(tab, ".wanted line"), line_height(tab, ".limit-line"))
  corners(tab, "{curve} polyline").map(it => 85.0 + 15.0 * (it.y - wanted) / (limit - wanted))
}

test "a proposal at another height is drawn there in the field, and stays in the close-up" {
  (height, note): (HookHeight, Str) = each((40, "30.0 m higher"), (6, "4.0 m lower"))
  hook_range = HookRange { lowest: height, highest: height }
  tab = open_plan(Plan { ..sample_plan(), hook_range })
  search(tab)
  expect tab.texts(css(".ghost-note")) == ["The blue chain hangs {note}."]
  expect corners(tab, ".ghost-chain polygon:first-child").all(it => 0.0 < it.y < 580.0)

  // The proposal's tower goes up to the hook's height, by the scale of the one that's 10 m high.
  (foot, top) = tower(tab, "#field > .tower")
  (_, proposed) = tower(tab, ".ghost-tower .tower")
  expect ((foot - proposed) / (foot - top) * 10.0).to_fixed(1) == "{height}" and proposed > 9.0
  tab.click("Keep mine")
  expect tab.count(css(".ghost-tower, .ghost-note")) == 0
}

test "the blue line is the one that the proposal gives once it's used" {
  set_time_limit(2m)
  hook_range = HookRange { lowest: 12, highest: 12 }
  tab = open_plan(Plan { ..sample_plan(), wanted_level: 85, hook_range })
  search(tab)
  (front, back) = (levels(tab, ".proposed")[0], levels(tab, ".proposed")[60])
  tab.click("Use these angles")
  coverage = Coverage.of(saved(tab))
  expect coverage.average == 85 and saved(tab).rig.hook_height == 12
  expect (front - coverage.front()).abs() < 0.05 and (back - coverage.back()).abs() < 0.05
}
