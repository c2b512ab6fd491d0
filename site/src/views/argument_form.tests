import json
import test_tabs { BrowserTab, css, role }
import ./diaries { base_diary }
import ./steps { open_with, pick_option, ranking, rename_argument, saved }

with test_tabs

fn add_argument(tab: BrowserTab, title: Str) {
  for step in ["Arguments", "Add an argument"] { tab.click(step) }
  tab.type("Name", title)
  tab.click("Save argument")
}

test "once a blank name has been refused, the message is there whenever the field is blank" {
  tab = open_with(base_diary(), "/#arguments")
  tab.click("Add an argument")
  expect not tab.is_visible("Give the argument a name.")
  tab.click("Save argument")
  expect tab.is_visible("Give the argument a name.")
  for title in ["Jobs", ""] {
    tab.type("Name", title)
    expect tab.is_visible("Give the argument a name.") == title.is_empty()
  }

  tab.click("Cancel")
  expect tab.count(role(:dialog)) == 0
}

test "a name that looks like a known one opens that argument, and is refused for an answer" {
  tab = open_with(base_diary(), "/")
  for title in ["It won't work", "it won’t  work"] { add_argument(tab, title) }
  expect tab.texts(css("h1")) == ["It won't work"] and ranking(tab).size == 2

  for step in ["Cost", "Add an answer"] { tab.click(step) }
  tab.type("Short name", "pays  back")
  tab.click("Save answer")
  expect tab.is_visible("Another answer to this argument has that name.")
}

test "an argument that's merged into one that's set aside is set aside too" {
  tab = open_with(base_diary(), "/")
  add_argument(tab, "Price")
  pick_option(tab, "Set aside, off the short list")
  for step in ["Arguments", "Cost"] { tab.click(step) }
  rename_argument(tab, "Price", "Merge")
  expect ranking(tab) == ["Price Set aside 4 1–3 1.63 −0.63"]
  tab.click("Prep")
  expect tab.is_visible("Nothing stands out yet")
}

test "the form says at once that its argument has gone, and a tab that hasn't heard saves nothing" {
  var diary = base_diary()
  tab = open_with(diary, "/#arguments/1")
  pick_option(tab, "Rename or merge")
  tab.type("Name", "Price")
  diary.remove_argument(1)
  is_heard = each(true, false)
  tab.store(:unsent, "diary", json.encode(diary), is_heard: is_heard)
  expect tab.is_visible("This argument was merged or deleted in another tab.") == is_heard
  tab.click("Save argument")
  expect saved(tab) == diary and tab.is_visible(role(:dialog)) == is_heard
}
