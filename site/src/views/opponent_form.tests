import json
import test_tabs { BrowserTab, css, open_tab }
import ../rules/diary { Diary }
import ../rules/fixtures { add_round, in_2026 }
import ../rules/round { Round }
import ./diaries { add_topic, base_diary }
import ./steps {
  choose_file, chosen, fill_in, open_with, ranking, rename_argument, rename_pair,
  start_renaming_pair, table_rows,
}

with test_tabs

fn warnings(tab: BrowserTab) -> List<Text> { tab.texts(css("dialog .warning")) }

// Each pair's name, starting level, rating and record.
fn pairs(tab: BrowserTab) -> List<Text> {
  tab.click("Ratings")
  cells = tab.texts(css("tbody tr > :is(:nth-child(1), :nth-child(3), :nth-child(4))"))
  var rows = List<Text>()
  for row in cells.chunks(3) {
    rows.push("{row[0]}: {tab.value("{row[0]} started as")} {row[1]} {row[2]}")
  }

  rows
}

// Our rating and average, the ranking, and the short list.
fn figures(tab: BrowserTab) -> List<Text> {
  tab.click("Ratings")
  ours = tab.texts(css("hgroup strong"))
  ranked = ranking(tab)
  tab.click("Prep")
  ours + ranked + tab.texts(css(".short-list h2"))
}

const base_figures: List<Text> = ["1480", "1500", "Cost Research this 4 1–3 1.63 −0.63", "Cost"]
const merged_figures: List<Text> = ["1502", "1503", "Cost Hard draw 4 1–3 0.95 +0.05"]

test "a rename changes no figure, and the old name is then a new, Average pair" {
  tab = open_with(base_diary(), "/")
  expect figures(tab) == base_figures
  tab.click("Rounds")
  log_before = table_rows(tab)
  tab.click("Ratings")
  tab.click("Rename or merge Oak AB")
  expect tab.value("Name") == "Oak AB"
  tab.type("Name", "Oakwood")
  expect warnings(tab).is_empty()
  tab.click("Save name")
  tab.reload()
  expect pairs(tab)[0] == "Oakwood: elite 1805 0–1" and figures(tab) == base_figures
  tab.click("Rounds")
  expect table_rows(tab) == log_before.map(row => row.replace("Oak AB", "Oakwood"))

  fill_in(tab, "Lost", "Oak AB")
  expect tab.is_visible("How strong were they, going in?") and tab.is_checked("Average")
}

test "a merge either way warns first, and starts the pair from the earlier name's level" {
  (pair, name) = each(("Oak A/B", "Oak AB"), ("Oak AB", "Oak A/B"), ("Oak A/B", "OAK ab"))
  tab = open_with(base_diary(), "/#ratings")
  start_renaming_pair(tab, pair, name)
  expect warnings(tab) == [
    "Your log already has “{name}”. Merging “{pair}” with them can't be undone. The pair will start as Elite.",
  ]
  tab.click("Merge")
  expect pairs(tab) == ["{name}: elite 1815 0–3", "Elm: average 1484 1–0"]
  expect figures(tab) == merged_figures
}

test "a merge reaches every topic, and a forfeit" {
  var diary = base_diary()
  add_topic(edit diary, "Housing", in_2026(10, 20))
  add_round(edit diary, in_2026(10, 31), :they_forfeited, against: "Oak A/B")
  tab = open_with(diary, "/#rounds")
  expect chosen(tab) == "Housing"
  tab.click("Ratings")
  rename_pair(tab, "Oak A/B", "Oak AB", "Merge")
  tab.click("Rounds")
  tab.type("Topic", "Whole season")
  expect table_rows(tab).map(row => row.contains("Oak AB")) == [true, true, true, false, true]
  expect figures(tab) == merged_figures
}

test "on one day, the earlier stage gives the level, though it was logged later" {
  var diary = Diary()
  day = in_2026(10, 3)
  diary.set_opponent_level("Yew", :strong)
  diary.set_opponent_level("Yew CD", :novice)
  diary.put_round(Round { id: 1, day, stage: :round_3, opponent: "Yew", outcome: :lost })
  diary.put_round(Round { id: 2, day, stage: :round_1, opponent: "Yew CD", outcome: :won })
  tab = open_with(diary, "/#ratings")
  rename_pair(tab, "Yew CD", "Yew", "Merge")
  expect pairs(tab) == ["Yew: novice 1223 1–1"] and tab.texts(css("hgroup strong"))[0] == "1477"
}

test "a forfeit that comes first is merged, but doesn't decide the level" {
  var diary = base_diary()
  add_round(edit diary, in_2026(10, 1), :they_forfeited, against: "Oak A/B")
  add_round(edit diary, in_2026(10, 2), :we_forfeited, against: "Oakwood")
  tab = open_with(diary, "/#ratings")
  rename_pair(tab, "Oak A/B", "Oak AB", "Merge")
  rename_pair(tab, "Oak AB", "Oakwood", "Merge")
  expect pairs(tab)[0] == "Oakwood: elite 1815 0–3" and figures(tab) == merged_figures
}

test "a name whose only round was deleted is free, and brings no level with it" {
  tab = open_with(base_diary(), "/#rounds")
  fill_in(tab, "Lost", "Ash")
  tab.click("Strong")
  tab.click("Save round")
  tab.click("Delete Round 1 of Mar 1, 2027")
  tab.click("Ratings")
  start_renaming_pair(tab, "Elm", "Ash")
  expect warnings(tab).is_empty()
  tab.click("Save name")
  expect pairs(tab).has("Ash: average 1484 1–0") and figures(tab) == base_figures
}

test "a change of capitals is a rename" {
  tab = open_with(base_diary(), "/#ratings")
  start_renaming_pair(tab, "Elm", " ELM ")
  expect warnings(tab).is_empty()
  tab.click("Save name")
  expect pairs(tab).has("ELM: average 1484 1–0")
  expect tab.stored(:unsent, "diary")?.contains(`"opponent":"ELM"`) == true
}

test "a blank name is refused, and isn't taken for a bye's" {
  var diary = base_diary()
  add_round(edit diary, in_2026(10, 4), :bye, against: "")
  tab = open_with(diary, "/#ratings")
  rename_pair(tab, "Elm", each("", "   ", "\u{a0}"), "Save name")
  expect tab.is_visible("Give the pair a name.")
  expect tab.stored(:unsent, "diary") == json.encode(diary)
  tab.type("Name", "Ash")
  expect not tab.is_visible("Give the pair a name.")
}

const stale = "This pair was renamed, merged or removed in another tab. Cancel, and start again."

test "the form refuses once another tab has renamed or merged the pair, in whichever way" {
  renames: List<(Text, Text, Text)> = each(
    [("Elm", "Elmhurst", "Save name")],
    [("Elm", "ELM", "Save name")],
    [("Elm", "Oak AB", "Merge")],
    [("Oak A/B", "Elm", "Merge")],
    [("Elm", "Elmhurst", "Save name"), ("Oak AB", "Elm", "Save name")],
    [("Elm", "Elmhurst", "Save name"), ("Elmhurst", "Elm", "Save name")],
  )
  (first, second) = (open_with(base_diary(), "/#ratings"), open_tab("/#ratings"))
  start_renaming_pair(first, "Elm", "Elm Park")
  for (pair, name, button) in renames { rename_pair(second, pair, name, button) }
  (saved, listed) = (second.stored(:unsent, "diary"), pairs(second))
  first.click("Save name")
  expect first.is_visible(stale)
  expect second.stored(:unsent, "diary") == saved and pairs(second) == listed
}

test "the form refuses once another tab has deleted the pair's only round" {
  (first, second) = (open_with(base_diary(), "/#ratings"), open_tab("/#rounds"))
  start_renaming_pair(first, "Elm", "Oak AB")
  second.click("Delete Round 1 of Oct 10, 2026")
  saved = second.stored(:unsent, "diary")
  first.click("Merge")
  expect first.is_visible(stale) and second.stored(:unsent, "diary") == saved
}

test "the form follows whatever else another tab does, and keeps it" {
  (first, second) = (open_with(base_diary(), "/#ratings"), open_tab("/#ratings"))
  start_renaming_pair(first, "Oak A/B", "Oakwood")
  expect warnings(first).is_empty()
  rename_pair(second, "Oak AB", "Oakwood", "Save name")
  second.type("Oakwood started as", "Strong (1650)")
  fill_in(second, "Won", "oak a/b")
  second.click("Save round")
  second.click("Rounds")
  second.click("Edit Round 1 of Oct 24, 2026")
  second.type("Opponent", "Ash")
  second.click("Save round")

  expect warnings(first)[0].ends_with("The pair will start as Strong.")
  first.click("Merge")
  expect table_rows(second).map(row => row.contains("Oakwood")) == [true, false, true, false, true]
  expect first.value("Oakwood started as") == "strong"
}

test "a round's open form doesn't bring back a name that another tab has corrected" {
  (first, second) = (open_with(base_diary(), "/#rounds"), open_tab("/#ratings"))
  first.click("Edit Round 1 of Oct 17, 2026")
  rename_pair(second, "Oak A/B", "Oak AB", "Merge")
  first.click("Save round")
  expect first.is_visible("This round was changed in another tab. Cancel, and start again.")
  expect figures(second) == merged_figures
}

test "the button and the form fit from a small phone up, even with a very long name" {
  set_time_limit(120s)
  var diary = base_diary()
  long = "Antidisestablishment".repeat(4)
  add_round(edit diary, in_2026(10, 25), :won, against: long)
  tab = open_with(diary, "/#ratings")
  for width in [1280, 992, 820, 769, 768, 640, 360] {
    tab.resize(width, 740)
    button = tab.bounding_box("Rename or merge Elm")
    expect (width, tab.overflows_horizontally(css("html, :has(> table), td"))) == (width, false)
    expect button.x + button.width <= F64(width)
  }

  start_renaming_pair(tab, "Elm", long)
  expect not tab.overflows_horizontally(css("dialog, .fields, dialog .warning"))
  button = tab.bounding_box("Merge")
  expect button.x + button.width <= 360.0 and button.y + button.height <= 740.0
}

test "a pair that's typed with a doubled space is the pair that we know" {
  tab = open_with(base_diary(), "/#ratings")
  fill_in(tab, "Lost", "Oak  AB")
  tab.type("Date", "2026-10-31")
  expect not tab.is_visible("How strong were they, going in?")
  tab.click("Save round")
  expect pairs(tab).filter(pair => pair.contains("AB")) == ["Oak AB: elite 1809 0–2"]
  expect figures(tab)[0] == "1476"
}

test "renaming a pair to a known name with a doubled space is a merge" {
  tab = open_with(base_diary(), "/#ratings")
  start_renaming_pair(tab, "Oak A/B", "Oak  AB")
  expect warnings(tab) == [
    "Your log already has “Oak AB”. Merging “Oak A/B” with them can't be undone. The pair will start as Elite.",
  ]
  tab.click("Merge")
  expect pairs(tab) == ["Oak AB: elite 1815 0–3", "Elm: average 1484 1–0"]
}

// It's written out as the page saved it before such names were matched.
const with_lookalikes = `{"levels":{"ours":"average","opponents":{"st mary’s ab":"elite"}},"rounds":[{"id":3,"day":"2026-10-03","opponent":"St Mary’s AB","outcome":"lost","argument_ids":[1]},{"id":4,"day":"2026-10-10","opponent":"Elm","outcome":"won","argument_ids":[1]},{"id":5,"day":"2026-10-17","opponent":"St Mary's AB","outcome":"lost","argument_ids":[1]},{"id":6,"day":"2026-10-24","opponent":"St Mary's AB","outcome":"lost","argument_ids":[1]}],"arguments":[{"id":1,"title":"Cost"},{"id":7,"title":"It won't work"},{"id":8,"title":"It won’t work"}],"answers":[],"next_id":9}`

test "a diary or a backup with names that look alike keeps both, until they're merged" {
  set_time_limit(120s)
  tab = open_tab("/")
  tab.click("More")
  if each(true, false) {
    tab.store(:unsent, "diary", with_lookalikes)
    tab.reload()
  } else {
    choose_file(tab, with_lookalikes)
    tab.click("Replace")
  }

  expect pairs(tab)[..2] == ["St Mary’s AB: elite 1805 0–1", "St Mary's AB: average 1532 0–2"]
  expect figures(tab)[..3] == base_figures[..3]
  tab.click("Arguments")
  expect tab.texts(css(".row-link")) == ["Cost", "It won't work", "It won’t work"]
  tab.click("It won't work")
  rename_argument(tab, "It won’t work", "Merge")
  tab.click("Arguments")
  expect tab.texts(css(".row-link")) == ["Cost", "It won’t work"]

  tab.click("Ratings")
  start_renaming_pair(tab, "St Mary's AB", "St Mary’s AB")
  expect warnings(tab).size == 1
  tab.click("Merge")
  expect pairs(tab) == ["St Mary’s AB: elite 1815 0–3", "Elm: average 1484 1–0"]
  expect figures(tab)[0] == "1502"
}

test "a round that's edited back to a merged name keeps its present level" {
  tab = open_with(base_diary(), "/#ratings")
  rename_pair(tab, "Oak A/B", "Oak AB", "Merge")
  for step in ["Rounds", "Edit Round 1 of Oct 17, 2026"] { tab.click(step) }
  tab.type("Opponent", "Oak A/B")
  tab.click("Save round")
  expect pairs(tab)[..2] == ["Oak AB: elite 1810 0–2", "Oak A/B: elite 1805 0–1"]
  expect figures(tab)[0] == "1501"
}

test "a blank name's message stays until the name changes, and then waits for the next save" {
  (tab, other) = (open_with(base_diary(), "/#ratings"), open_tab("/#rounds"))
  rename_pair(tab, "Elm", "", "Save name")
  other.click("Delete Round 1 of Oct 24, 2026")
  expect tab.is_visible("Give the pair a name.")
  for name in ["Jobs", ""] {
    tab.type("Name", name)
    expect not tab.is_visible("Give the pair a name.")
  }
}
