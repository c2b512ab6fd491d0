import test_tabs { BrowserTab, css, open_tab }
import ./setup { open_with, rewritten_season, small_season }

with test_tabs

fn choose_file(tab: BrowserTab, text: Str) {
  tab.add_file("backup.json", "application/json", text.bytes)
  tab.type(css("input[type=file]"), "backup.json")
}

fn saved(tab: BrowserTab) -> Diary? { json.try_decode<Diary>(try tab.stored(:unsent, "diary")) }

test "a backup brings an erased diary back whole" {
  tab = open_with(rewritten_season(), "/#more")
  tab.click("Download a backup")
  file = tab.downloads()[0]
  expect file.name == "debate-diary-2027-03-01.json"
  tab.click("Erase everything")
  tab.click("Erase")
  expect saved(tab) == Diary()

  choose_file(tab, file.text())
  expect tab.is_visible("The backup has 8 rounds, and your diary has 0.")
  tab.click("Replace")
  expect saved(tab) == rewritten_season()
}

test "a file that isn't a backup, or that breaks a rule, is refused" {
  good = json.encode(rewritten_season())
  two_versions_on_one_day =
    good.replace(`"rewrites":[`, `"rewrites":[{"since":"2025-03-11","text":""},`)
  repeated_id = good.replace(`"id":13`, `"id":12`)

  tab = open_with(small_season(), "/#more")
  choose_file(tab, each("my essay", `{}`, two_versions_on_one_day, repeated_id))
  expect tab.is_visible("That file couldn't be read as a backup. Nothing was changed.")
  expect saved(tab) == small_season()
}

test "a damaged save is reported, and not passed off as an empty diary" {
  tab = open_tab("/")
  tab.store(:unsent, "diary", "oops")
  tab.click("restore a backup")
  expect tab.is_visible("Restore a backup")
}

test "a diary isn't called restored when the browser has no room for it" {
  tab = open_tab("/")
  is_full = each(false, true)
  tab.click("More")
  choose_file(tab, json.encode(rewritten_season()))
  tab.set_storage_full(is_full)
  tab.click("Replace")
  expect (saved(tab) == rewritten_season()) == not is_full
  expect tab.is_visible("Your diary has been restored.") == not is_full
}
