import test_tabs { BrowserTab, css, open_tab, role }
import ./setup { fill_in, meet, open_with, small_season, table_rows }

with test_tabs

const field = "Arguments you met"

fn form_with(arguments: [Str]) -> BrowserTab {
  tab = open_with(small_season(), "/#rounds")
  fill_in(tab, "Won", "Ash")
  for argument in arguments { meet(tab, argument) }

  tab
}

fn chips(tab: BrowserTab) -> List<Text> { tab.texts(css(".chip > :first-child")) }
fn offered(tab: BrowserTab) -> List<Text> { tab.texts(css("[role=option]")) }

test "known arguments are offered until they're chosen, and the keys pick one" {
  tab = form_with([])
  tab.click(field)
  expect offered(tab) == ["Cost", "Safety"]
  tab.type(field, "saf")
  expect offered(tab) == ["Safety"]
  tab.press("down")
  tab.press("enter")
  expect (chips(tab), tab.value(field), offered(tab).size) == (["Safety"], "", 0)
  tab.click(field)
  expect offered(tab) == ["Cost"]
}

test "Enter ends a name, and saves once the field is empty" {
  tab = form_with(["Jobs"])
  expect (chips(tab), offered(tab).size) == (["Jobs"], 0)
  tab.press("enter")
  expect table_rows(tab)[0].ends_with("+18 Jobs")
}

test "a name is corrected in its place, and Escape takes a correction back" {
  tab = form_with(["Jbos", "Cost"])
  tab.click("Pays back · version 1")
  tab.click("Jbos")
  expect (chips(tab), tab.value(field)) == (["Cost"], "Jbos")
  meet(tab, "Jobs")
  tab.press("backspace")
  expect (chips(tab), tab.value(field)) == (["Jobs"], "Cost")
  tab.press("escape")
  expect (chips(tab), tab.value(field)) == (["Jobs", "Cost"], "")
  expect tab.is_checked("Pays back · version 1")
}

test "a name is removed by its button, and the keys reach one to correct or remove it" {
  tab = form_with(["One", "Two", "Three", "Four"])
  tab.click("Remove: One")
  for key in ["left", "left", "left", "right", "backspace"] { tab.press(key) }

  expect (chips(tab), tab.value(field)) == (["Two", "Four"], "Three")
  for key in ["escape", "left", "left", "delete"] { tab.press(key) }

  tab.click("Save round")
  expect table_rows(tab)[0].ends_with("+18 Two Four")
}

test "leaving the field ends a name, but a look at another window doesn't" {
  tab = form_with([])
  tab.type(field, "Jobs")
  tab.fire_event(field, "blur")
  expect (chips(tab).size, tab.value(field)) == (0, "Jobs")
  tab.press("tab")
  expect (chips(tab), tab.value(field)) == (["Jobs"], "")
}
