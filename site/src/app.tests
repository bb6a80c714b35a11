import test_tabs { css }
import ./pages { figures, open_plan, open_sample }
import ./rules/plan { Plan }
import ./rules/samples { plain_plan }

with test_tabs

test "the figures match the reference" {
  tab = open_sample()
  expect figures(tab) == ["±5.25 dB", "95.6 dB", "78.6 dB", "14.2° down"]
  expect tab.texts(css(".figures .hint"))[1..]
    == ["Barrier 94, back 86", "21.4 dB under the limit", "250.0 kg on hole 6"]
}

test "the fence is over its limit only once it's above it" {
  plan = plain_plan([1, 2, 5], hole: 6)
  within = open_plan(Plan { ..plan, fence_limit: 78.6 })
  expect within.is_visible("Just within the limit") and within.count(css(".fence.over")) == 0
  over = open_plan(Plan { ..plan, fence_limit: 78.5 })
  expect over.is_visible("0.1 dB over the limit") and over.count(css(".fence.over")) == 1
}
