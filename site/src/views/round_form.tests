import test_tabs { BrowserTab, css, open_tab, role, wait }
import ../rules/fixtures { add_round, in_2026 }
import ./diaries { base_diary, small_season, two_topic_season }
import ./steps { chosen, fill_in, meet, open_with, rename_argument, table_rows }

with test_tabs

test "a first round is logged with a new argument and answer, and is there after a reload" {
  tab = open_tab("/#rounds")
  fill_in(tab, "Won", "Oak")
  tab.click("Strong")
  tab.type("Tournament", "State")
  meet(tab, "Cost")
  meet(tab, "cost")
  tab.type("New answer to Cost", "Pays back")
  tab.type("Notes", "Close one")
  tab.click("Save round")
  expect tab.is_visible("Saved. Your chance was 30%, and the round moved your rating by +23.")
  tab.reload()
  expect table_rows(tab)
    == ["Mar 1, 2027 State Round 1 Oak rated 1650 Con Won 30% +23 Cost → Pays back (v1) Close one"]

  tab.click("Log a round")
  expect (tab.value("Tournament"), tab.value("Stage"), tab.value("Opponent"))
    == ("State", "round_2", "")
}

test "a half-filled form says what's missing, and keeps what was typed" {
  tab = open_tab("/#rounds")
  tab.click("Log a round")
  tab.type("Opponent", "Oak")
  tab.click("Save round")
  expect tab.is_visible("Choose a result.")
  tab.click("Lost")
  expect not tab.is_visible("Choose a result.")
  tab.click("Save round")
  expect tab.is_visible("Choose the side that you were on.") and tab.value("Opponent") == "Oak"
}

test "closing the form asks first, but only if something was entered" {
  tab = open_tab("/#rounds")
  tab.click("Log a round")
  tab.press("escape")
  expect tab.count(role(:dialog)) == 0

  fill_in(tab, "Won", "Oak")
  tab.press("escape")
  tab.click("Keep editing")
  expect tab.value("Opponent") == "Oak"
  tab.click("Cancel")
  tab.click("Discard")
  expect tab.count(role(:dialog)) == 0 and tab.is_visible("0 rounds debated.")
}

test "Escape asks before it throws away an argument that's still being typed" {
  tab = open_with(small_season(), "/#rounds")
  tab.click("Edit Round 1 of Mar 13, 2025")
  tab.type("Arguments you met", "Jobs")
  tab.press("escape")  // This one only closes the suggestions.
  tab.press("escape")
  tab.click("Keep editing")
  tab.click("Save round")
  expect table_rows(tab)[0].ends_with("Pays back (v1) Jobs")
}

test "a round that's changed to a forfeit drops its arguments" {
  tab = open_tab("/#rounds")
  fill_in(tab, "Lost", "Oak")
  meet(tab, "Cost")
  tab.click("We forfeited")
  tab.click("Save round")
  expect table_rows(tab) == ["Mar 1, 2027 Round 1 Oak We forfeited"]
}

test "a ticked answer stays ticked as other arguments are added" {
  tab = open_with(small_season(), "/#rounds")
  fill_in(tab, "Won", "elm")
  expect tab.is_visible("You've debated this pair before, so their rating carries on.")
  meet(tab, "COST")
  tab.click("Pays back · version 1")
  meet(tab, "Jobs")
  tab.click("Save round")
  expect table_rows(tab)[0]
    == "Mar 1, 2027 Round 1 elm rated 1496 Con Won 46% +18 Cost → Pays back (v1) Jobs"
}

test "two tabs that log rounds at the same time keep both" {
  (first, second) = (open_tab("/#rounds"), open_tab("/#rounds"))
  fill_in(first, "Won", "Oak")
  fill_in(second, "Lost", "Elm")
  first.click("Save round")
  second.click("Save round")
  expect first.texts(css("tbody .badge")) == ["Lost", "Won"]
  expect table_rows(second) == table_rows(first)
}

test "catching up on a past tournament keeps its date from one round to the next, for that day" {
  tab = open_tab("/#rounds")
  fill_in(tab, "Won", "Oak")
  tab.type("Date", "2027-02-20")
  tab.click("Save round")
  tab.click("Log a round")
  expect (tab.value("Date"), tab.value("Stage")) == ("2027-02-20", "round_2")
  tab.click("Cancel")
  wait(24h)
  tab.click("Log a round")
  expect (tab.value("Date"), tab.value("Stage")) == ("2027-03-02", "round_1")
}

test "an argument is kept without Enter, and a double click saves one round" {
  tab = open_tab("/#rounds")
  fill_in(tab, "Won", "Oak")
  tab.type("Arguments you met", "Jobs")
  tab.double_click("Save round")
  expect table_rows(tab) == ["Mar 1, 2027 Round 1 Oak rated 1500 Con Won 50% +16 Jobs"]
}

test "an argument that's picked from the list stays whole, commas and all" {
  var diary = small_season()
  _ = diary.rename_argument(2, "Safety, day and night")
  tab = open_with(diary, "/#rounds")
  fill_in(tab, "Won", "Ash")
  tab.type("Arguments you met", "saf")
  tab.click(role(:option, "Safety, day and night"))
  tab.click("Save round")
  expect table_rows(tab)[0].ends_with("+18 Safety, day and night")
}

test "mending the spelling of an opponent keeps their level" {
  tab = open_with(small_season(), "/#rounds")
  tab.click("Edit Round 1 of Mar 3, 2025")
  tab.type("Opponent", "Yewdale")
  tab.click("Save round")
  expect table_rows(tab)[5].contains("Yewdale rated 1800")
}

test "a round isn't called saved when the browser has no room for it" {
  tab = open_tab("/#rounds")
  is_full = each(false, true)
  tab.set_storage_full(is_full)
  fill_in(tab, "Won", "Oak")
  tab.click("Save round")
  expect tab.screen().contains("Saved.") == not is_full
}

test "an answer that's unticked loses the round" {
  tab = open_with(small_season(), "/#arguments/1")
  tab.click("Edit Round 1 of Mar 1, 2025")
  tab.click("Pays back · version 1")
  tab.click("Save round")
  expect tab.texts(css(".version-record")) == ["2–3 −0.63 vs expected"]
}

test "a round doesn't bring back an argument that another tab has just renamed or merged" {
  (title, button) = each(("Price", "Save argument"), ("Safety", "Merge"))
  (first, second) = (open_with(small_season(), "/#rounds"), open_tab("/#arguments/1"))
  fill_in(first, "Won", "Ash")
  meet(first, "Cost")
  first.click("Pays back · version 1")
  rename_argument(second, title, button)
  first.click("Save round")
  expect table_rows(first)[0].starts_with("Mar 13, 2025")
  expect first.is_visible(
    "An argument here was renamed, merged or deleted in another tab. Remove it, and enter it again."
  )

  first.click("Remove: Cost")
  meet(first, title)
  first.click("Pays back · version 1")
  first.click("Save round")
  expect table_rows(first)[0].ends_with("+18 {title} → Pays back (v1)")
}

test "an edit doesn't take a round from an argument that another tab has just renamed" {
  (first, second) = (open_with(small_season(), "/#rounds"), open_tab("/#arguments/1"))
  first.click("Edit Round 1 of Mar 13, 2025")
  rename_argument(second, "Price", "Save argument")
  first.click("Save round")
  expect table_rows(first)[0].ends_with("−26 Price → Pays back (v1)")
}

test "a bye outside the chosen topic says where it's going and where it went, and changes no record" {
  tab = open_with(two_topic_season(), "/#rounds")
  tab.click("Log a round")
  tab.click("Bye")
  expect tab.texts(css(".round-topic")) == ["This date falls in “Housing”."]
  tab.type("Date", "2026-10-20")
  expect tab.texts(css(".round-topic")) == ["This date falls in “Buses”."]
  tab.click("Save round")
  expect tab.is_visible(
    "Saved under “Buses”. Byes and forfeits don't count toward ratings or records."
  )
  expect (chosen(tab), table_rows(tab).size) == ("Housing", 6)

  tab.type("Topic", "Buses")
  expect tab.is_visible("4 rounds debated, not counting 1 bye or forfeit.")
  expect table_rows(tab).size == 5
  tab.visit("/#arguments/1")
  expect tab.texts(css(".topic-records tbody tr")) == ["Buses 0–4 −1.84", "Housing 3–0 +1.62"]
}

test "a saved round's topic is named only if it's outside the one that was chosen" {
  var diary = two_topic_season()
  add_round(edit diary, in_2026(8, 1), :won)
  (topic, day, start) = each(
    ("Earlier", "2026-08-02", "Saved. Your chance"),
    ("Whole season", "2026-12-01", "Saved. Your chance"),
    ("Earlier", "2026-12-01", "Saved under “Housing”. Your chance"),
  )
  tab = open_with(diary, "/#rounds")
  tab.type("Topic", topic)
  tab.click("Edit Round 1 of Aug 1, 2026")
  tab.type("Date", day)
  tab.click("Save round")
  expect tab.has_text(css(".toast"), start)
}

test "an argument that's typed with a curly apostrophe is the one with a straight one" {
  set_time_limit(120s)
  tab = open_tab("/#arguments")
  for (opponent, name) in [
    ("Oak", "Drivers won't switch"),
    ("Elm", "Drivers won't switch"),
    ("Ash", "Drivers won’t switch"),
  ] {
    fill_in(tab, "Lost", opponent)
    meet(tab, name)
    tab.click("Save round")
  }

  expect table_rows(tab) == ["Drivers won't switch Research this 3 0–3 1.43 −1.43"]
  fill_in(tab, "Lost", "Yew")
  meet(tab, "Drivers wont switch")
  tab.click("Save round")
  expect table_rows(tab).size == 2
}

test "a new answer that's typed with a doubled space is the one that we have" {
  tab = open_with(base_diary(), "/#arguments/1")
  fill_in(tab, "Lost", "Elm")
  meet(tab, "Cost")
  tab.type("New answer to Cost", "Pays  back")
  tab.click("Save round")
  expect tab.texts(css(".answer h3, .version-record strong")) == ["Pays back", "0–1"]
}
