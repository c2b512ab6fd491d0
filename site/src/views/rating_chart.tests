import test_tabs { css, open_tab, role, wait }
import ./diaries { small_season }
import ./steps { fill_in, open_with, table_rows }

with test_tabs

test "the chart follows our rating from round to round" {
  tab = open_with(small_season(), "/#ratings")
  expect tab.texts(css(".grid-line")) == ["1525", "1500", "1475", "1450", "1425"]
  expect (tab.count(css(".dot")), tab.count(css(".dot.win"))) == (7, 2)

  // The scale is 100 points high, so a point is one percent.
  ratings = [1500, 1473, 1458, 1454, 1450, 1469, 1476, 1450]
  for i, left in ["14.2", "28.5", "42.8", "57.1", "71.4", "85.7", "100"] {
    (from, to) = ("{1525 - ratings[i]}", "{1525 - ratings[i + 1]}")
    line = css(".plot line:nth-child({i + 1})")
    expect ["y1", "x2", "y2"].filter_map(name => tab.attribute(line, name)) == [from, left, to]
    expect tab.attribute(css(".dot:nth-of-type({i + 1})"), "style") == "left: {left}%; top: {to}%;"
  }
}

test "each tournament's band is as wide as the rounds that were debated there" {
  tab = open_tab("/")
  tab.click("Explore a sample season")
  tab.click("Ratings")
  round_width = tab.bounding_box(css(".plot")).width / 35.0
  bands = tab.bounding_boxes(css(".stretches > div"))
  expect bands.map(band => (band.width / round_width).round())
    == [6.0, 5.0, 4.0, 5.0, 5.0, 5.0, 5.0]
  expect tab.texts(css(".stretches span"))[2] == "Lakeside Classic"
}

test "a tournament is one band, and one choice in the log's filter, however it's capitalized" {
  tab = open_tab("/#ratings")
  for tournament in ["State", "state"] {
    fill_in(tab, "Won", "Oak")
    tab.type("Tournament", tournament)
    tab.click("Save round")
  }

  expect tab.texts(css(".stretches span")) == ["State"]
  tab.click("Rounds")
  tab.click("Filter by Tournament")
  tab.click(role(:checkbox, "State"))
  expect table_rows(tab).size == 2
}

test "the keyboard reads each round's rating from the chart, which is one stop for Tab" {
  tab = open_with(small_season(), "/#ratings")
  tab.press_in("You started as", "tab")
  for (key, rating) in [("right", 1450), ("left", 1476), ("left", 1469), ("right", 1476)] {
    tab.press(key)
    expect tab.attribute(css(":focus"), "data-tip")?.ends_with("went to {rating}.") == true
  }

  wait(1s)
  expect tab.texts(role(:tooltip))
    == ["Beat Oak on Mar 12, 2025. Your chance was 80%. Your rating went to 1476."]
  tab.press("tab")
  expect tab.count(css(".plot :focus")) == 0
}
