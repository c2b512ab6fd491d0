import test_tabs { css }
import ./setup { open_with, small_season }

with test_tabs

test "the chart follows our rating from round to round" {
  tab = open_with(small_season(), "/#ratings")
  expect tab.texts(css(".grid-line")) == ["1525", "1500", "1475", "1450", "1425"]
  expect (tab.count(css(".dot")), tab.count(css(".dot.win"))) == (7, 2)

  // The scale is 100 points high, so a point is one percent.
  ratings = [1500, 1473, 1458, 1454, 1450, 1469, 1475, 1449]
  for i, left in ["14.2", "28.5", "42.8", "57.1", "71.4", "85.7", "100"] {
    (from, to) = ("{1525 - ratings[i]}", "{1525 - ratings[i + 1]}")
    line = css(".plot line:nth-child({i + 1})")
    expect ["y1", "x2", "y2"].filter_map(name => tab.attribute(line, name)) == [from, left, to]
    expect tab.attribute(css(".dot:nth-of-type({i + 1})"), "style") == "left: {left}%; top: {to}%;"
  }
}
