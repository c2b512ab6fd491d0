import test_tabs { BrowserTab, css, open_tab }
import ./diaries { rewritten_season, small_season }
import ./steps { open_with }

with test_tabs

fn start_rewrite(tab: BrowserTab, text: Str) {
  tab.click("Rewrite Pays back")
  tab.type("What you'll say", text)
}

fn records(tab: BrowserTab) -> List<Text> { tab.texts(css(".version-record strong")) }

test "a new answer needs a name of its own" {
  tab = open_with(small_season(), "/#arguments/1")
  tab.click("Add an answer")
  tab.click("Save answer")
  expect tab.is_visible("Give the answer a short name.")
  tab.type("Short name", "pays BACK")
  tab.click("Save answer")
  expect tab.is_visible("Another answer to this argument has that name.")
  tab.type("Short name", "Worth it")
  tab.type("What you'll say", "Roads cost more.")
  tab.click("Save answer")
  expect tab.texts(css(".answer h3")) == ["Pays back", "Worth it"]
  expect tab.texts(css(".version"))[1] == "Version 1 In use Roads cost more. Not used in any round."
}

test "a rewrite on the evening of a tournament leaves that day's rounds with the old version" {
  tab = open_with(small_season(), "/#arguments/1")
  tab.click("Edit Round 1 of Mar 13, 2025")
  tab.type("Date", "2027-03-01")
  tab.click("Save round")
  start_rewrite(tab, "Better words.")
  expect tab.value("In use from") == "2027-03-02"
  tab.click("Save answer")
  expect tab.texts(css(".version-record")) == ["2–4 −1.45 vs expected", "Not used in any round."]
}

test "a backdated rewrite says how many rounds it will move, and moves those" {
  tab = open_with(small_season(), "/#arguments/1")
  start_rewrite(tab, "Better words.")
  tab.type("In use from", "2025-03-12")
  expect tab.is_visible("This date moves 2 logged rounds to a different version.")
  tab.click("Save answer")
  expect records(tab) == ["1–3", "1–1"]
}

test "a rewrite needs new words, and a day after the last one's" {
  tab = open_with(rewritten_season(), "/#arguments/1")
  tab.click("Rewrite Pays back")
  tab.click("Save answer")
  expect tab.is_visible("A rewrite needs some new wording.")
  tab.type("What you'll say", "Better words.")
  tab.type("In use from", "2025-03-11")
  tab.click("Save answer")
  expect tab.is_visible("Pick a day after Mar 11, 2025, when the previous version began.")
}

test "a correction makes no new version" {
  tab = open_with(rewritten_season(), "/#arguments/1")
  tab.click("Correct version 2 of Pays back")
  tab.type("Short name", "Levy")
  tab.type("What you'll say", "A parking levy pays for it.")
  tab.type("In use from", "2025-03-12")
  expect tab.is_visible("This date moves 1 logged round to a different version.")
  tab.click("Save answer")
  expect tab.texts(css(".answer h3, .wording"))
    == ["Levy", "It pays for itself.", "A parking levy pays for it."]
  expect records(tab) == ["1–3", "1–1"]
}

test "a rewrite doesn't overwrite one that another tab has just saved" {
  first = open_with(small_season(), "/#arguments/1")
  second = open_tab("/#arguments/1")
  start_rewrite(first, "Mine.")
  start_rewrite(second, "Yours.")
  first.click("Save answer")
  second.click("Save answer")
  expect second.is_visible("This was changed in another tab. Copy your wording, and start again.")
  expect first.texts(css(".wording")) == ["It pays for itself.", "Mine."]
}
