import test_tabs { css }
import time { Date }
import ../rules/diary { Diary }
import ../rules/fixtures { add_round, in_2026, march, outcomes, round_on }
import ../rules/round { Outcome }
import ./diaries { buses_and_housing, rewritten_season }
import ./steps { open_with, table_rows }

with test_tabs

// The chances were 82.44, 45.50 and 12.93 before the rewrite, and 43.40, 80.06 and 80.64 after it.
test "the versions are side by side, each with its own days, wording and record" {
  tab = open_with(rewritten_season(), "/#arguments/1")
  expect tab.texts(css(".version")) == [
    "Version 1 Until Mar 10, 2025 It pays for itself. 0–3 −1.41 vs expected",
    "Version 2 From Mar 11, 2025 A levy pays for it. 2–1 −0.04 vs expected Against version 1: Better, but it could be luck",
  ]

  tab.resize(390, 800)
  boxes = tab.bounding_boxes(css(".version-record"))
  expect boxes[0].y == boxes[1].y and boxes[0].x + boxes[0].width <= boxes[1].x
}

test "the first screen has the records before and after too" {
  tab = open_with(rewritten_season(), "/")
  expect tab.texts(css(".rewrite .half"))
    == ["Before · version 1 0–3 −1.41 vs expected", "After · version 2 2–1 −0.04 vs expected"]
  expect tab.texts(css(".verdict")) == ["Better, but it could be luck"]
}

test "a round whose date is corrected goes to the version of its true day" {
  tab = open_with(rewritten_season(), "/#arguments/1")
  expect table_rows(tab)[2].contains("Pays back (v2)")
  tab.click("Edit Round 1 of Mar 11, 2025")
  expect tab.is_checked("Pays back · version 2")
  tab.type("Date", "2025-03-10")
  expect tab.is_checked("Pays back · version 1")
  tab.click("Save round")
  expect tab.texts(css(".version-record")) == ["1–3 −0.84 vs expected", "1–1 −0.61 vs expected"]
  expect table_rows(tab)[2].contains("Pays back (v1)")
}

test "the words that a rewrite dropped and added are marked" {
  var diary = rewritten_season()
  diary.change_wording(diary.answers[0].id, it => it.correct_text(0, "A grant pays for it."))
  tab = open_with(diary, "/#arguments/1")
  tab.click("What changed from version 1 to 2")
  expect tab.texts(css("del")) == ["grant"] and tab.texts(css("ins")) == ["levy"]
}

// Every round has the same result. Three are against novices, and three against elite pairs.
fn season_of(outcome: Outcome, is_harder_after: Bool) -> Diary {
  var diary = Diary()
  cost = diary.find_or_add_argument("Cost")
  answer = diary.add_answer(cost, "Pays back", "It pays for itself.")
  diary.change_wording(answer, it => it.rewrite(march(11), "A levy pays for it."))
  for day in [3, 4, 5, 11, 12, 13] {
    is_hard = (day >= 11) == is_harder_after
    diary.set_opponent_level("Pair {day}", if is_hard { :elite } else { :novice })
    diary.put_round(round_on(day, "Pair {day}", outcome, met: [cost], used: [answer]))
  }

  diary
}

test "a change in the draw alone doesn't make a rewrite better or worse" {
  tab = open_with(season_of(each(Outcome.lost, :won), each(true, false)), "/")
  expect tab.texts(css(".verdict")) == ["Too uneven a draw to tell"]
}

// A letter is the result of a round against a new pair, and the space is the rewrite.
// The rounds that used the answer and the others are on different days of each version's.
fn season_with(used: Str, others: Str) -> Diary {
  var diary = Diary()
  cost = diary.find_or_add_argument("Cost")
  answer = diary.add_answer(cost, "Pays back", "It pays for itself.")
  diary.change_wording(answer, it => it.rewrite(march(11), "A levy pays for it."))
  for (results, is_used, days) in [(used, true, [1, 20]), (others, false, [10, 11])] {
    ids: List<Int> = if is_used { [answer] } else { [] }
    for version, letters in results.split(' ').list() {
      for outcome in outcomes(letters) {
        add_round(edit diary, march(days[version]), outcome, used: ids)
      }
    }
  }

  diary
}

test "a rewrite doesn't get the credit or the blame when our other rounds did the same" {
  (results, verdict, records) = each(
    ("WWLLLLLL WWWWWWLL", "Better, but so were your other rounds", "2–6 before, 6–2 after"),
    ("LLWWWWWW LLLLLLWW", "Worse, but so were your other rounds", "6–2 before, 2–6 after"),
  )
  tab = open_with(season_with(results, results), each("/#prep", "/#arguments/1"))
  expect tab.texts(css(".verdict, .other-rounds")) == [verdict, "Other rounds: {records}"]
}

test "it takes three other rounds on each side, and half the gain" {
  (others, shown): (Str, List<Text>) = each(
    (
      "WWLLLLLL WWWWLLLL",
      ["Better, but so were your other rounds", "Other rounds: 2–6 before, 4–4 after"],
    ),
    ("WWLLLLLL WWWLLLLL", ["Clearly better"]),
    ("LLBF WWBF", ["Clearly better"]),
  )
  tab = open_with(season_with("WWLLLLLL WWWWWWLL", others), "/")
  expect tab.texts(css(".verdict, .other-rounds")) == shown
}

// "Pays back" is answer 4. It goes 0–6 in "Buses", and 2–1 in each of two spells in "Housing".
fn rewritten_on(days: [Date]) -> Diary {
  var diary = buses_and_housing()
  answer = diary.add_answer(1, "Pays back", "a")
  for since in days { diary.change_wording(answer, it => it.rewrite(since, "b")) }
  for day in 10..=15 {
    add_round(edit diary, in_2026(10, day), :lost, used: [answer])
  }

  for day in [1, 2, 3, 11, 12, 13] {
    outcome: Outcome = if day % 10 == 3 { :lost } else { :won }
    add_round(edit diary, in_2026(11, day), outcome, used: [answer])
  }

  diary
}

test "Prep judges a rewrite by the chosen topic's rounds" {
  (topic, shown): (Str, List<Text>) = each(
    ("Housing", ["No real change", "2–1", "2–1"]),
    ("Whole season", ["Better, but it could be luck", "2–7", "2–1"]),
    ("Buses", []),
  )
  tab = open_with(rewritten_on([in_2026(11, 10)]), "/")
  tab.type("Topic", topic)
  expect tab.texts(css(".rewrite :is(.verdict, strong)")) == shown
}

test "a version that wasn't in use during the topic says so, and the next step passes over it" {
  tab = open_with(rewritten_on([in_2026(11, 10)]), "/")
  tab.type("Topic", "Buses")
  expect tab.texts(css(".next-step, .short-list small")) == [
    "“Pays back” isn't winning enough. Rewrite it.",
    "That goes by the wording in use at the end of this topic.",
  ]

  tab.click("Cost")
  expect tab.texts(css(".version-record strong")) == ["0–6"]
  expect tab.texts(css(".version"))[1] == "Version 2 From Nov 10, 2026 b Not in use during “Buses”."
}

test "Prep compares a topic's last rewrite, unless that starts on its first day" {
  tab = open_with(rewritten_on([in_2026(10, 11), in_2026(10, 13), in_2026(11, 1)]), "/")
  expect tab.count(css(".rewrite")) == 0
  tab.type("Topic", "Buses")
  expect tab.texts(css(".rewrite :is(h4, strong)"))
    == ["Before · version 2", "0–2", "After · version 3", "0–3"]
}

test "a version that was in use during the topic but wasn't used in it says just that" {
  tab = open_with(rewritten_on([in_2026(10, 20)]), "/#arguments/1")
  tab.type("Topic", "Buses")
  expect tab.texts(css(".version-record"))[1] == "Not used in any round in “Buses”."
}

test "the warning on a corrected first day counts the rounds of every topic" {
  tab = open_with(rewritten_on([in_2026(11, 10)]), "/#arguments/1")
  tab.click("Correct version 2 of Pays back")
  tab.type("In use from", "2026-10-13")
  expect tab.is_visible("This date moves 6 logged rounds to a different version.")
}

test "a verdict's other rounds are the topic's too" {
  var diary = buses_and_housing()
  answer = diary.add_answer(1, "Pays back", "a")
  diary.change_wording(answer, it => it.rewrite(in_2026(11, 10), "b"))
  for day in 1..=3 {
    add_round(edit diary, in_2026(10, day), :lost)
    add_round(edit diary, in_2026(11, day), :lost, used: [answer])
    add_round(edit diary, in_2026(11, day + 10), :won, used: [answer])
    add_round(edit diary, in_2026(11, day + 20), :won)
  }

  tab = open_with(diary, each("/#prep", "/#arguments/1"))
  expect tab.texts(css(".verdict")) == ["Clearly better"]
  tab.type("Topic", "Whole season")
  expect tab.texts(css(".verdict")) == ["Better, but so were your other rounds"]
}
