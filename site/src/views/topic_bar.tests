import json
import test_tabs { BrowserTab, css, open_tab, role, wait }
import ../rules/fixtures { add_round, in_2026 }
import ./diaries { two_topic_season }
import ./steps { chosen, erase_everything, open_with, ranking, restore, save_topic, table_rows }

with test_tabs

fn offered(tab: BrowserTab) -> List<Text> { tab.texts(css(".topic-bar option")) }
fn short_list(tab: BrowserTab) -> List<Text> { tab.texts(css(".short-list :is(h2, .cost)")) }

// The tab has to be on Prep.
fn delete_topic(tab: BrowserTab, name: Str) {
  for button in ["Manage topics", "Delete topic {name}", "Delete"] { tab.click(button) }
}

const rents = "Rents Research this 3 0–3 1.38 −1.38"

test "the diary opens on today's topic, and counts just its rounds" {
  tab = open_with(two_topic_season(), "/")
  expect (chosen(tab), offered(tab)) == ("Housing", ["Buses", "Housing", "Whole season"])
  expect short_list(tab) == ["Rents", "1.38 wins short"]
  expect tab.texts(css(".stats dd")) == ["3–3", "2.76", "+0.24", "3–3", "0–0"]
  expect ranking(tab) == [rents, "Cost In hand 3 3–0 1.38 +1.62"]
  expect not tab.is_visible("Not met in this topic")
}

test "a choice holds on Prep, Rounds, Arguments and an argument's screen, which each name it" {
  tab = open_with(two_topic_season(), "/")
  tab.type("Topic", "Buses")
  expect tab.texts(css("h1")) == ["Research before the next tournament in “Buses”"]
  expect short_list(tab) == ["Cost", "1.84 wins short"]
  tab.click("Copy list")
  expect tab.copied()
    == "To research before the next tournament in “Buses”:\n1. Cost. You won 0 of 4, where 1.84 were expected."

  tab.click("Rounds")
  expect tab.texts(css("hgroup")) == ["Rounds in “Buses” 4 rounds debated."]
  expect table_rows(tab).map(row => Text(row.cut(',').0))
    == ["Oct 31", "Oct 24", "Oct 17", "Oct 10"]

  expect ranking(tab) == ["Cost Research this 4 0–4 1.84 −1.84"]
  expect tab.texts(css("h1")) == ["Arguments in “Buses”"] and not tab.is_visible("Rents")
  tab.click("Not met in this topic")
  expect tab.texts(css("details a")) == ["Rents"]

  tab.click("Cost")
  expect tab.texts(css("hgroup")) == ["Cost in “Buses” Research this Met in 4 of your 4 rounds."]
  expect tab.texts(css(".stats dd")) == ["0–4", "1.84", "−1.84", "0–4", "0–0"]
  expect (chosen(tab), tab.count(css(".round-log tbody tr"))) == ("Buses", 4)
}

test "the whole season is shown as it is with no topics" {
  var undivided = two_topic_season()
  for topic in two_topic_season().topics { undivided.remove_topic(topic.id) }
  (tab, plain) = (open_with(two_topic_season(), "/"), open_tab("/", browser: "another"))
  plain.store(:unsent, "diary", json.encode(undivided))
  tab.type("Topic", "Whole season")
  expect ranking(tab) == [rents, "Cost About as expected 7 3–4 3.22 −0.22"]
  for screen in ["prep", "rounds", "arguments"] {
    for either in [tab, plain] { either.visit("/#{screen}") }
    expect tab.texts(css("main > :not(.topic-bar)")) == plain.texts(css("main > :not(.topic-bar)"))
    expect offered(plain).is_empty()
  }
}

fn ratings_and_chances(tab: BrowserTab) -> List<Text> {
  tab.click("Ratings")
  expect offered(tab).is_empty()
  var shown = tab.texts(css("main"))
  tab.click("Rounds")
  tab.type("Topic", "Whole season")
  shown.append(table_rows(tab))
  tab.click("Prep")
  shown
}

test "choosing, adding, moving or deleting a topic changes no rating or chance" {
  tab = open_with(two_topic_season(), "/")
  before = ratings_and_chances(tab)
  expect before[0].contains(
    "You're rated 1449. Your chances are measured from your season's average, 1472."
  )
  tab.type("Topic", "Buses")
  expect ratings_and_chances(tab) == before

  tab.click("Manage topics")
  save_topic(tab, "Add a topic", "Water", "2026-11-20")
  save_topic(tab, "Edit topic Housing", "Housing", "2026-10-31")
  tab.click("Delete topic Buses")
  tab.click("Delete")
  expect ratings_and_chances(tab) == before
}

test "a deleted topic's days go to Earlier, and a tab that had chosen it returns to today's" {
  (tab, other) = (open_with(two_topic_season(), "/"), open_tab("/"))
  tab.type("Topic", "Buses")
  delete_topic(if each(true, false) { tab } else { other }, "Buses")
  expect (chosen(tab), offered(tab)) == ("Housing", ["Earlier", "Housing", "Whole season"])
  tab.type("Topic", "Earlier")
  expect ranking(tab) == ["Cost Research this 4 0–4 1.84 −1.84"]
  tab.type("Topic", "Whole season")
  tab.click("Rounds")
  expect table_rows(tab).size == 10
}

test "each tab keeps its own choice, through a reload and a renaming" {
  (first, second) = (open_with(two_topic_season(), "/"), open_tab("/"))
  first.type("Topic", "Buses")
  expect chosen(second) == "Housing"
  second.type("Topic", "Whole season")
  second.click("Manage topics")
  save_topic(second, "Edit topic Buses", "Trams", "2026-12-01")
  expect chosen(first) == "Trams"
  for tab in [first, second] { tab.reload() }
  expect (chosen(first), chosen(second)) == ("Trams", "Whole season")
}

test "once Earlier has gone, the choice doesn't go back to it" {
  var diary = two_topic_season()
  add_round(edit diary, in_2026(8, 1), :won)
  tab = open_with(diary, "/#rounds")
  tab.type("Topic", "Earlier")
  tab.click("Delete Round 1 of Aug 1, 2026")
  expect (chosen(tab), offered(tab).size) == ("Housing", 3)
  tab.click("Undo")
  expect (chosen(tab), offered(tab).size) == ("Housing", 4)
}

test "the choice returns to today's when another diary is opened, even one with the same topics" {
  (tab, other) = (open_with(two_topic_season(), "/"), open_tab("/#more"))
  tab.type("Topic", each("Buses", "Whole season"))
  if each(true, false) {
    for button in ["More", "Explore a sample season", "Back to my diary"] { tab.click(button) }
  } else {
    other.click("Restore a backup")
    restore(other, two_topic_season())
  }

  expect chosen(tab) == "Housing"
}

test "a choice in the sample stays when another tab erases the pair's own diary" {
  (tab, other) = (open_tab("/"), open_tab("/#more"))
  tab.click("Explore a sample season")
  tab.type("Topic", "Free school meals")
  erase_everything(other)
  expect chosen(tab) == "Free school meals"
}

test "a topic that starts tomorrow can be prepared for, and takes over when its day comes" {
  tab = open_with(two_topic_season(), "/")
  tab.click("Manage topics")
  save_topic(tab, "Add a topic", "Water", "2027-03-02")
  fresh = open_tab("/")
  expect chosen(fresh) == "Housing"

  tab.type("Topic", "Water")
  expect tab.is_visible("Nothing stands out yet")
  tab.click("Rounds")
  expect tab.is_visible("No rounds have been logged in “Water”.")
  for argument in ["Cost", "Rents"] {
    for button in ["Arguments", "Not met in this topic", argument, "Add an answer"] {
      tab.click(button)
    }

    tab.type("Short name", "Reply")
    tab.click("Save answer")
    expect tab.texts(css("h1, .answer h3")) == ["{argument} in “Water”", "Reply"]
  }

  wait(24h)
  expect chosen(fresh) == "Water"
}

test "before the first topic begins, today's is Earlier, even with no rounds" {
  tab = open_tab("/")
  tab.click("Manage topics")
  save_topic(tab, "Add a topic", "Water", "2027-03-02")
  expect (chosen(tab), offered(tab)) == ("Earlier", ["Earlier", "Water", "Whole season"])
}

test "a filter on one topic's log doesn't hide the next one's rounds" {
  tab = open_with(two_topic_season(), "/#rounds")
  tab.click("Filter by Result")
  tab.click(role(:checkbox, "Won"))
  tab.press("escape")
  expect table_rows(tab).size == 3
  tab.type("Topic", "Buses")
  expect table_rows(tab).size == 4
}

test "a choice is saved as it always was, in our own diary and in the sample" {
  tab = open_with(two_topic_season(), "/")
  tab.store(:unsent, "replacements", "2")
  tab.store(:session, "choice", `{"scope":{"topic":2},"identity":[false,2]}`)
  tab.reload()
  expect chosen(tab) == "Buses"

  for step in ["More", "Explore a sample season"] { tab.click(step) }
  tab.type("Topic", "Whole season")
  expect tab.stored(:session, "choice") == `{"scope":"whole_season","identity":[true,0]}`
}
