// The sample's chart runs from 72 dB at y = 146 to 108 dB at y = 8.
import test_tabs { css }
import ../pages { drawn, enter, open_sample }

with test_tabs

test "the line has the reference's levels, and the fence is drawn against its limit" {
  tab = open_sample()
  points = tab.attribute(css(".current polyline"), "points") else ""
  expect points.starts_with("126.2,61.7 ") and points.ends_with(" 382.9,93.4")
  expect points.contains(" 254.5,42.2 ")
  expect drawn(tab, ".current circle", "cx") == 704 and drawn(tab, ".current circle", "cy") == 121
  expect drawn(tab, ".limit-line", "y1") == 39
}

test "the wanted level is drawn across the crowd, for as long as there is one" {
  tab = open_sample()
  tab.click("Field")
  enter(tab, "Wanted level (dB)", "90")
  expect tab.texts(css("#levels .wanted text")) == ["Wanted 90.0 dB"]
  expect ["x1", "x2", "y1", "y2"].filter_map(name => drawn(tab, ".wanted line", name))
    == [126, 383, 77, 77]
  enter(tab, "Wanted level (dB)", "")
  expect tab.count(css("#levels .wanted")) == 0
}

test "the wanted level's label stays on the chart, and clear of the fence limit's" {
  set_time_limit(2m)
  tab = open_sample()
  tab.click("Field")
  for limit in [72, 100, 108] {
    enter(tab, "Fence limit (dB)", "{limit}")
    for wanted in [30, limit - 1, limit, limit + 2, 150] {
      enter(tab, "Wanted level (dB)", "{wanted}")
      (chart, label) = (tab.bounding_box(css("#levels")), tab.bounding_box(css(".wanted text")))
      expect chart.y <= label.y and label.y + label.height <= chart.y + chart.height
      expect not label.overlaps(tab.bounding_box(css(".limit-line + text")))
    }
  }
}

test "pointing at the chart reads off the level there" {
  tab = open_sample()
  tab.point_at(css("#levels"), 254.0, 80.0)
  expect tab.texts(css("#probe")) == ["99.1 dB at 30 m"]
  tab.point_at(css("#levels"), 383.0, 80.0)
  expect tab.texts(css("#probe")) == ["85.7 dB at 50 m"]
}

test "the arrow keys read off the level too, starting from the barrier" {
  tab = open_sample()
  tab.focus(css("#levels"))
  expect tab.texts(css("#probe")) == ["94.0 dB at 10 m"]
  for _ in 0..20 { tab.press("right") }
  expect tab.texts(css("#probe")) == ["99.1 dB at 30 m"]
  tab.press("tab")
  expect tab.texts(css("#probe")) == ["The flatter the line, the more even the sound."]
}

test "the keys give every reading that the pointer does, and no others" {
  set_time_limit(2m)
  tab = open_sample()
  var pointed = Set<List<Text>>(), keyed = Set<List<Text>>()
  for x in 2..780 by 6 {
    tab.point_at(css("#levels"), F64(x), 80.0)
    pointed.add(tab.texts(css("#probe")))
  }

  tab.focus(css("#levels"))
  for key in ["right", "left"] {
    for _ in 0..120 {
      tab.press(key)
      keyed.add(tab.texts(css("#probe")))
    }
  }

  expect keyed.size == 111 and keyed == pointed
}
