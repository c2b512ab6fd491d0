import json
import test_tabs { BrowserTab, css, open_tab }
import ../rules/diary { Diary }
import ../rules/fixtures { round_on }
import ./diaries { base_diary, small_season }
import ./steps {
  erase_everything, fill_in, meet, open_with, ranking, rename_argument, restore, table_rows,
}

with test_tabs

test "a deleted round comes back with Undo" {
  tab = open_with(small_season(), "/#rounds")
  before = table_rows(tab)
  tab.click("Delete Round 1 of Mar 2, 2025")
  expect table_rows(tab).size == 7
  tab.click("Undo")
  expect table_rows(tab) == before
}

test "Undo doesn't overwrite a round in a backup that another tab has just restored" {
  var diary = small_season()
  tab = open_with(diary, "/#rounds")
  tab.click("Delete Round 1 of Mar 2, 2025")
  diary.put_round(round_on(2, "Ash", :won))
  tab.store(:unsent, "diary", json.encode(diary))
  restored = table_rows(tab)
  tab.click("Undo")
  expect table_rows(tab) == restored
}

test "Undo follows a round's answer to the argument that another tab has merged it into" {
  (first, second) = (open_with(small_season(), "/#rounds"), open_tab("/#arguments/1"))
  first.click("Delete Round 1 of Mar 13, 2025")
  rename_argument(second, "Safety", "Merge")
  first.click("Undo")
  expect table_rows(first)[0].ends_with("−26 Safety → Pays back (v1)")
}

test "Undo isn't offered once another tab has erased the diary" {
  (first, second) = (open_tab("/#rounds"), open_tab("/#more"))
  fill_in(first, "Lost", "Oak")
  meet(first, "Cost")
  first.click("Save round")
  first.click("Delete Round 1 of Mar 1, 2027")
  expect first.is_visible("Undo")
  erase_everything(second)
  expect not first.is_visible("Undo")
}

test "Undo says so if the round's argument has been merged away" {
  (first, second) = (open_with(small_season(), "/#rounds"), open_tab("/#arguments/2"))
  first.click("Delete Round 1 of Mar 10, 2025")
  rename_argument(second, "Cost", "Merge")
  first.click("Undo")
  expect first.is_visible(
    "The round is back, but “Safety” has been merged or deleted. Check its arguments."
  )
}

type Change = log_round | rename | merge | delete | erase | restore

// The tab is on the screen of "Safety".
fn make(change: Change, tab: BrowserTab) {
  match change {
    :log_round => {
      fill_in(tab, "Won", "Ash")
      tab.click("Save round")
    }
    :rename => rename_argument(tab, "Crime", "Save argument")
    :merge => rename_argument(tab, "Cost", "Merge")
    :delete => for step in ["Options", "Delete argument", "Delete"] { tab.click(step) }
    :erase => erase_everything(tab)
    :restore => {
      var partners = Diary()
      for title in ["Jobs", "Fares"] { _ = partners.find_or_add_argument(title) }
      restore(tab, partners)
    }
  }
}

test "whatever another tab does, Undo brings back the round's own arguments, or says that it can't" {
  set_time_limit(120s)
  (first, second) = (open_with(small_season(), "/#rounds"), open_tab("/#arguments/2"))
  first.click("Delete Round 1 of Mar 10, 2025")
  change = each(Change.all)
  make(change, second)
  expect first.is_visible("Undo") == (change is not :erase | :restore)
  if change is :erase | :restore { return }

  first.click("Undo")
  row = table_rows(first).first_where(it => it.starts_with("Mar 10")) else panic("it's not back")
  (ending, warnings) = match change {
    :log_round => ("Safety", 0)
    :rename => ("Crime", 0)
    else => ("−4", 1)
  }

  expect row.ends_with(ending) and first.count(css(".toast[data-kind=warning]")) == warnings
}

test "Undo says so if a pair has been renamed from or to the round's opponent, in any tab" {
  (pair, name, is_warned) = each(
    ("Oak", "Oakwood", true),
    ("Oak", "OAK", true),
    ("Elm", "Oak", true),
    ("Elm", "Ash", false),
  )
  first = open_with(small_season(), "/#rounds")
  first.click("Delete Round 1 of Mar 13, 2025")
  renamer = if each(false, true) { open_tab("/") } else { first }
  renamer.click("Ratings")
  renamer.click("Rename or merge {pair}")
  renamer.type("Name", name)
  renamer.press("enter")
  first.click("Undo")
  expect is_warned == first.is_visible(
    "The round is back against “Oak”, but a rename or a merge has changed who has that name. Check its opponent."
  )
  first.click("Rounds")
  expect table_rows(first)[0].starts_with("Mar 13, 2025 Round 1 Oak rated ")
}

test "merging two arguments withdraws Undo in that tab, but renaming one doesn't" {
  var diary = base_diary()
  for title in ["Price", "Fares"] { _ = diary.find_or_add_argument(title) }
  tab = open_with(diary, "/#rounds")
  for step in ["Delete Round 1 of Oct 3, 2026", "Arguments", "Price"] { tab.click(step) }
  expect tab.is_visible("Undo")
  if each(true, false) {
    rename_argument(tab, "Fares", "Merge")
    expect not tab.is_visible("Undo")
  } else {
    rename_argument(tab, "Tax", "Save argument")
    tab.click("Undo")
    expect ranking(tab)[0] == "Cost Research this 4 1–3 1.63 −0.63"
  }
}

test "Undo in the sample is withdrawn when another tab erases our own diary" {
  tab = open_with(base_diary(), "/#more")
  for step in ["Explore a sample season", "Rounds", "Delete Round 5 of Feb 27, 2027"] {
    tab.click(step)
  }

  expect tab.is_visible("Undo")
  erase_everything(open_tab("/"))
  expect not tab.is_visible("Undo") and tab.is_visible("Back to my diary")
}
