import test_tabs { css, open_tab }
import ./setup { open_with, small_season, table_rows }

with test_tabs

test "the arguments are ranked, each with a bar on its own side of the line" {
  tab = open_with(small_season(), "/#arguments")
  expect table_rows(tab)
    == ["Cost Research this 6 2–4 3.44 −1.44", "Safety Hard draw 3 1–2 0.69 +0.31"]
  expect tab.attribute(css(".track .short"), "style") == "width: 50%;"
  expect tab.attribute(css(".track .over"), "style") == "width: 10%;"
}

test "an argument's screen has just its own rounds, and follows an edit to one" {
  tab = open_with(small_season(), "/#arguments")
  tab.click("Safety")
  expect tab.is_visible("Hard draw Met in 3 of your 7 rounds.")
  expect table_rows(tab).map(row => Text(row.cut(',').0)) == ["Mar 11", "Mar 10", "Mar 3"]
  tab.click("Edit Round 1 of Mar 3, 2025")
  tab.click("Con")
  tab.click("Save round")
  expect tab.texts(css(".stats dd")) == ["1–2", "0.69", "+0.31", "1–1", "0–1"]
  tab.back()
  expect tab.texts(css("h1")) == ["Arguments"]
}

test "a link to an argument that has gone leads back to the list" {
  tab = open_tab("/#arguments/9")
  tab.click("See all the arguments")
  expect tab.is_visible("Arguments appear here as you log the rounds that you met them in.")
}
