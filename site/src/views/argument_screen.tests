import json
import test_tabs { BrowserTab, css, open_tab }
import ../rules/diary { Diary }
import ../rules/fixtures { march, round_on }
import ./diaries { rewritten_season, small_season, two_topic_season }
import ./steps { open_with, pick_option, rename_argument, table_rows }

with test_tabs

test "an argument can be added before it's been met, and renamed" {
  tab = open_tab("/#arguments")
  tab.click("Add an argument")
  tab.click("Save argument")
  expect tab.is_visible("Give the argument a name.")
  tab.type("Name", "jobs")
  tab.click("Save argument")
  expect tab.is_visible("You haven't prepared an answer to this yet.")
  pick_option(tab, "Rename or merge")
  tab.type("Name", "Jobs")
  tab.click("Save argument")
  expect tab.texts(css("h1")) == ["Jobs"]
}

test "a merge keeps the answers, and counts a round that had both arguments once" {
  tab = open_with(small_season(), "/#arguments/1")
  pick_option(tab, "Rename or merge")
  tab.type("Name", "safety")
  tab.click("Merge")
  expect tab.texts(css("h1, .answer h3")) == ["Safety", "Pays back"]
  tab.click("Arguments")
  expect table_rows(tab) == ["Safety Research this 7 2–5 3.58 −1.58"]
}

test "a merge numbers an answer whose name is taken, and each can then be rewritten" {
  var diary = Diary()
  (cost, price) = (diary.find_or_add_argument("Cost"), diary.find_or_add_argument("Price"))
  kept = diary.add_answer(cost, "Pays back", "a")
  _ = diary.add_answer(cost, "Pays back (2)", "b")
  moved = diary.add_answer(price, "Pays back", "c")
  diary.put_round(round_on(11, "Oak", :won, met: [cost], used: [kept]))
  for day in [12, 13] {
    diary.put_round(round_on(day, "Elm", :lost, met: [price], used: [moved]))
  }

  tab = open_with(diary, "/#arguments/{price}")
  rename_argument(tab, "Cost", "Merge")
  expect tab.texts(css(".answer h3, .version-record strong"))
    == ["Pays back", "1–0", "Pays back (2)", "Pays back (3)", "0–2"]
  for title in tab.texts(css(".answer h3")) {
    tab.click("Rewrite {title}")
    tab.type(css("textarea"), "new")
    tab.click("Save answer")
  }

  expect tab.texts(css(".wording")) == ["a", "new", "b", "new", "c", "new"]
}

test "an argument that's set aside is off the short list until it's brought back" {
  tab = open_with(small_season(), "/#arguments/1")
  pick_option(tab, "Set aside, off the short list")
  tab.click("Prep")
  expect tab.is_visible("Nothing stands out yet")
  tab.back()
  pick_option(tab, "Bring back")
  tab.click("Prep")
  expect tab.texts(css(".short-list h2")) == ["Cost"]
}

test "deleting an argument asks first, and keeps the rounds" {
  tab = open_with(small_season(), "/#arguments/1")
  pick_option(tab, "Delete argument")
  tab.click("Cancel")
  pick_option(tab, "Delete argument")
  tab.click("Delete")
  expect table_rows(tab) == ["Safety Hard draw 3 1–2 0.69 +0.31"]
  tab.click("Rounds")
  expect table_rows(tab)[0] == "Mar 13, 2025 Round 1 Oak rated 1221 Pro Lost 81% −26"
}

test "a version can be deleted, and so can a whole answer" {
  tab = open_with(rewritten_season(), "/#arguments/1")
  tab.click("Delete version 2 of Pays back")
  tab.click("Delete")
  expect tab.texts(css(".version"))
    == ["Version 1 In use It pays for itself. 2–4 −1.45 vs expected"]
  tab.click("Delete Pays back")
  tab.click("Delete")
  expect tab.is_visible("You haven't prepared an answer to this yet.")
}

test "a version isn't deleted if another tab has changed the answer since the question was asked" {
  var diary = rewritten_season()
  diary.change_wording(diary.answers[0].id, it => it.rewrite(march(13), "Fares pay for it."))
  (first, second) = (open_with(diary, "/#arguments/1"), open_tab("/#arguments/1"))
  first.click("Delete version 2 of Pays back")
  second.click("Delete version 2 of Pays back")
  first.click("Delete")
  second.click("Delete")
  expect second.texts(css(".wording")) == ["It pays for itself.", "Fares pay for it."]
  expect second.texts(css(".version-record strong")) == ["2–3", "0–1"]
}

test "deleting an argument doesn't take an answer that another tab has merged into it meanwhile" {
  (first, second) = (open_with(small_season(), "/#arguments/2"), open_tab("/#arguments/1"))
  pick_option(first, "Delete argument")
  rename_argument(second, "Safety", "Merge")
  first.click("Delete")
  expect second.texts(css(".answer h3")) == ["Pays back"]
}

test "a rename is refused, with its reason, once another tab has merged the argument away" {
  (first, second) = (open_with(small_season(), "/#arguments/1"), open_tab("/#arguments/1"))
  pick_option(first, "Rename or merge")
  first.type("Name", "Price")
  rename_argument(second, "Safety", "Merge")
  first.click("Save argument")
  expect first.is_visible("This argument was merged or deleted in another tab.")
  expect second.texts(css("h1")) == ["Safety"]
}

// What another tab might make of `rewritten_season`, in which "Cost" is 1 and "Pays back" is 3.
fn changed_diaries() -> List<Diary> {
  var rewritten = rewritten_season(), merged = rewritten_season(), partners = Diary()
  rewritten.change_wording(3, it => it.rewrite(march(13), "Fares pay for it."))
  _ = merged.rename_argument(2, "Cost")
  for title in ["Jobs", "Fares"] { _ = partners.find_or_add_argument(title) }
  _ = partners.add_answer(1, "Retraining", "")
  [rewritten, merged, partners]
}

test "no Delete removes anything but what was there when it asked" {
  tab = open_with(rewritten_season(), "/#arguments/1")
  match each("Delete argument", "Delete Pays back", "Delete version 2 of Pays back") {
    "Delete argument" => pick_option(tab, "Delete argument")
    button => tab.click(button)
  }

  changed = json.encode(changed_diaries()[each(0..3)])
  tab.store(:unsent, "diary", changed)
  tab.click("Delete")
  expect tab.stored(:unsent, "diary") == changed
  expect tab.is_visible(
    "Nothing was deleted, since another tab has changed your arguments or answers."
  )
}

test "with a topic chosen, a merge and setting aside reach every topic" {
  tab = open_with(two_topic_season(), "/#arguments/4")
  tab.type("Topic", "Buses")
  rename_argument(tab, "Cost", "Merge")
  expect tab.texts(css(".topic-records tbody tr")) == ["Buses 0–4 −1.84", "Housing 3–3 +0.24"]
  pick_option(tab, "Set aside, off the short list")
  tab.type("Topic", "Housing")
  expect tab.is_visible("Set aside Met in 6 of your 6 rounds.")
}
