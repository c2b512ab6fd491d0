// What page tests do in a tab, and what they read back from it.
import json
import test_tabs { BrowserTab, css, open_tab }
import ../rules/diary { Diary }

pub fn open_with(diary: Diary, address: Str) -> BrowserTab {
  tab = open_tab(address)
  tab.store(:unsent, "diary", json.encode(diary))
  tab
}

pub fn fill_in(tab: BrowserTab, result: Str, opponent: Str) {
  tab.click("Log a round")
  tab.click(result)
  tab.type("Opponent", opponent)
  tab.click("Con")
}

pub fn meet(tab: BrowserTab, argument: Str) {
  tab.type("Arguments you met", argument)
  tab.press("enter")
}

// The tab has to be on an argument's screen.
pub fn pick_option(tab: BrowserTab, option: Str) {
  tab.click("Options")
  tab.click(option)
}

pub fn rename_argument(tab: BrowserTab, title: Str, button: Str) {
  pick_option(tab, "Rename or merge")
  tab.type("Name", title)
  tab.click(button)
}

// The tab has to be on Ratings.
pub fn start_renaming_pair(tab: BrowserTab, pair: Str, name: Str) {
  tab.click("Rename or merge {pair}")
  tab.type("Name", name)
}

pub fn rename_pair(tab: BrowserTab, pair: Str, name: Str, button: Str) {
  start_renaming_pair(tab, pair, name)
  tab.click(button)
}

// The tab has to be showing the list of topics.
pub fn save_topic(tab: BrowserTab, button: Str, name: Str, first_day: Str) {
  tab.click(button)
  tab.type("Short name", name)
  tab.type("First day", first_day)
  tab.click("Save topic")
}

pub fn choose_file(tab: BrowserTab, text: Str) {
  tab.add_file("backup.json", "application/json", text.bytes)
  tab.type(css("input[type=file]"), "backup.json")
}

pub fn restore(tab: BrowserTab, backup: Diary) {
  tab.click("More")
  choose_file(tab, json.encode(backup))
  tab.click("Replace")
}

pub fn erase_everything(tab: BrowserTab) {
  tab.click("More")
  tab.click("Erase everything")
  tab.click("Erase")
}

pub fn table_rows(tab: BrowserTab) -> List<Text> { tab.texts(css("tbody tr")) }

pub fn ranking(tab: BrowserTab) -> List<Text> {
  tab.click("Arguments")
  table_rows(tab)
}

pub fn chosen(tab: BrowserTab) -> Text { tab.texts(css(".topic-bar option:checked")).join(", ") }

pub fn saved(tab: BrowserTab) -> Diary? { json.try_decode<Diary>(try tab.stored(:unsent, "diary")) }
