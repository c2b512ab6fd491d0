// One tab restores or erases the diary while another has a form or a question open.
import json
import test_tabs { BrowserTab, css, open_tab, role }
import ../rules/diary { Diary }
import ../rules/fixtures { in_2026, round_on }
import ./diaries { add_topic, base_diary }
import ./steps { choose_file, erase_everything, fill_in, meet, open_with, restore, saved }

with test_tabs

const replaced = "Another tab has restored or erased your diary, so this can't be saved. Copy what you need, and start again."

fn with_arguments(titles: [Str]) -> Diary {
  var diary = Diary()
  for title in titles { _ = diary.find_or_add_argument(title) }
  diary
}

test "what was begun for one argument isn't done to another, once a backup is restored" {
  set_time_limit(120s)
  var backup = with_arguments(["Safety", "Cost", "Price"])
  backup.put_round(round_on(5, "Oak", :lost, met: [1]))
  (steps, field, text, button) = each(
    ("Options|Rename or merge", "Name", "Price", "Merge"),
    ("Options|Rename or merge", "Name", "Expense", "Save argument"),
    ("Add an answer", "Short name", "Pays back", "Save answer"),
  )
  tab = open_with(with_arguments(["Cost", "Price"]), "/#arguments/1")
  for step in steps.split('|') { tab.click(step) }
  tab.type(field, text)
  restore(open_tab("/"), backup)
  tab.click(button)
  expect saved(tab) == backup
  expect tab.is_visible(replaced) and tab.value(field) == text

  for step in ["Cancel", "Discard", "Arguments", "Cost"] { tab.click(step) }
  for step in steps.split('|') { tab.click(step) }
  tab.type(field, text)
  tab.click(button)
  expect tab.count(role(:dialog)) == 0 and saved(tab) != backup
  expect saved(tab)?.argument(1)?.title == "Safety"
}

test "a round isn't saved with another diary's answer, and its note can still be copied" {
  set_time_limit(120s)
  var ours = with_arguments(["Cost"]), backup = with_arguments(["Cost"])
  _ = ours.add_answer(1, "Pays back", "")
  for title in ["Levy", "Pays back"] { _ = backup.add_answer(1, title, "") }
  (tab, other) = (open_with(ours, "/#rounds"), open_tab("/#more"))
  fill_in(tab, "Lost", "Elm")
  meet(tab, "Cost")
  tab.click("Pays back · version 1")
  tab.type("Notes", "Too fast")
  if each(true, false) { restore(other, backup) } else { erase_everything(other) }
  tab.click("Save round")
  expect other.stored(:unsent, "diary")?.contains("Elm") == false
  expect tab.is_visible(replaced) and tab.value("Notes") == "Too fast"
  expect tab.is_visible("0 rounds debated.")
}

// `steps` open the form, and typing in `field` leaves it ready to be saved.
table Form     | screen: Str   | steps: Str                       | field: Str        | button: Str {
  new_round    | "rounds"      | "Log a round|Bye"                | "Notes"           | "Save round"
  round        | "rounds"      | "Edit Round 1 of Oct 10, 2026"   | "Notes"           | "Save round"
  new_argument | "arguments"   | "Add an argument"                | "Name"            | "Save argument"
  argument     | "arguments/1" | "Options|Rename or merge"        | "Name"            | "Save argument"
  new_answer   | "arguments/1" | "Add an answer"                  | "Short name"      | "Save answer"
  rewrite      | "arguments/1" | "Rewrite Pays back"              | "What you'll say" | "Save answer"
  version      | "arguments/1" | "Correct version 1 of Pays back" | "What you'll say" | "Save answer"
  pair         | "ratings"     | "Rename or merge Elm"            | "Name"            | "Save name"
  topic        | "prep"        | "Manage topics|Edit topic Buses" | "Short name"      | "Save topic"
}

// A tab that's frozen doesn't hear of a restore.
type Replacement = restored | erased | unheard

// The backup has everything that ours has, under the same ids, so nothing in it gives the game
// away.
fn replace_under(tab: BrowserTab, replacement: Replacement) -> Diary {
  var backup = with_a_topic()
  backup.set_our_level(:strong)
  match replacement {
    :restored => restore(open_tab("/"), backup)
    :erased => {
      erase_everything(open_tab("/#more"))
      return Diary()
    }
    :unheard => {
      tab.store(:unsent, "diary", json.encode(backup), is_heard: false)
      tab.store(:unsent, "replacements", "1", is_heard: false)
    }
  }

  backup
}

fn with_a_topic() -> Diary {
  var diary = base_diary()
  add_topic(edit diary, "Buses", in_2026(9, 1))
  diary
}

fn begin(form: Form, tab: BrowserTab) {
  for step in form.steps.split('|') {
    tab.press_in(step, if step == "Bye" { "space" } else { "enter" })
  }

  tab.type(form.field, "Ours")
}

test "no form saves once its diary has been replaced, and each says why and keeps its text" {
  set_time_limit(120s)
  form = each(Form.all)
  tab = open_with(with_a_topic(), "/#{form.screen}")
  begin(form, tab)
  replacement = replace_under(tab, each(Replacement.all))
  tab.press_in(form.button, "enter")
  expect saved(tab) == replacement
  expect tab.is_visible(replaced) and tab.value(form.field) == "Ours"
}

test "every form that's opened after a restore saves" {
  set_time_limit(120s)
  form = each(Form.all)
  tab = open_with(Diary(), "/#{form.screen}")
  backup = replace_under(tab, :restored)
  begin(form, tab)
  tab.press_in(form.button, "enter")
  expect tab.count(role(:dialog)) == 0 and saved(tab) != backup
}

test "a yes deletes nothing from a diary that has been restored since the question" {
  set_time_limit(120s)
  (screen, steps) = each(
    ("arguments/1", "Options|Delete argument"),
    ("arguments/1", "Delete Pays back"),
    ("prep", "Manage topics|Delete topic Buses"),
  )
  tab = open_with(with_a_topic(), "/#{screen}")
  for step in steps.split('|') { tab.press_in(step, "enter") }
  backup = replace_under(tab, each(Replacement.restored, :unheard))
  tab.click("Delete")
  expect saved(tab) == backup
  expect tab.has_text(css(".toast"), "Nothing was deleted, since another tab has")
}

test "a tab that missed a restore shows the new diary once a form is refused" {
  tab = open_with(base_diary(), "/#ratings")
  begin(:pair, tab)
  _ = replace_under(tab, :unheard)
  for step in ["Save name", "Cancel", "Discard"] { tab.press_in(step, "enter") }
  expect tab.value("You started as") == "strong"
}

test "a form in the sample still saves, since a restore doesn't replace the sample" {
  tab = open_tab("/")
  tab.click("Explore a sample season")
  begin(:new_round, tab)
  backup = replace_under(tab, :restored)
  tab.press_in("Save round", "enter")
  expect tab.count(role(:dialog)) == 0 and saved(tab) == backup
}

test "a form saves after an erase that the browser had no room to count" {
  tab = open_with(base_diary(), "/#more")
  tab.set_storage_full(true)
  erase_everything(tab)
  tab.set_storage_full(false)
  begin(:new_round, tab)
  tab.press_in("Save round", "enter")
  expect saved(tab)?.rounds.last()?.notes == "Ours"
}

// This is a limit that README.md gives.
test "a yes to Erase or Replace still goes through after another tab's restore" {
  tab = open_with(base_diary(), "/#more")
  (button, wanted) = each(("Erase", Diary()), ("Replace", with_arguments(["Jobs"])))
  if button == "Erase" {
    tab.click("Erase everything")
  } else {
    tab.click("Restore a backup")
    choose_file(tab, json.encode(wanted))
  }

  _ = replace_under(tab, :restored)
  tab.click(button)
  expect saved(tab) == wanted
}
