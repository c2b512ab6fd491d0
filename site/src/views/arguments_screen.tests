import test_tabs { css, open_tab }
import ../rules/diary { Diary }
import ../rules/elo { Level }
import ../rules/fixtures { add_round, in_2026, outcomes, round_on }
import ./diaries { small_season }
import ./steps { open_with, ranking, table_rows }

with test_tabs

test "the arguments are ranked, each with a bar on its own side of the line" {
  tab = open_with(small_season(), "/#arguments")
  expect table_rows(tab)
    == ["Cost Research this 6 2–4 3.45 −1.45", "Safety Hard draw 3 1–2 0.69 +0.31"]
  expect tab.attribute(css(".track .short"), "style") == "width: 50%;"
  expect tab.attribute(css(".track .over"), "style") == "width: 10%;"
}

test "an argument's screen has just its own rounds, and follows an edit to one" {
  tab = open_with(small_season(), "/#arguments")
  tab.click("Safety")
  expect tab.is_visible("Hard draw Met in 3 of your 7 rounds.")
  expect table_rows(tab).map(row => Text(row.cut(',').0)) == ["Mar 11", "Mar 10", "Mar 3"]
  tab.click("Edit Round 1 of Mar 3, 2025")
  tab.click("Con")
  tab.click("Save round")
  expect tab.texts(css(".stats dd")) == ["1–2", "0.69", "+0.31", "1–1", "0–1"]
  tab.back()
  expect tab.texts(css("h1")) == ["Arguments"]
}

test "a link to an argument that has gone leads back to the list" {
  tab = open_tab("/#arguments/9")
  tab.click("See all the arguments")
  expect tab.is_visible("Arguments appear here as you log the rounds that you met them in.")
}

// "Cost" is met in 29 rounds against new pairs, which are lost and won in turn.
fn up_and_down_season(first_opponent: Level) -> Diary {
  var diary = Diary()
  cost = diary.find_or_add_argument("Cost")
  diary.set_opponent_level("Pair 1", first_opponent)
  for day in 1..=29 {
    diary.put_round(round_on(day, "Pair {day}", if day % 2 == 1 { :lost } else { :won }, met: [
      cost,
    ]))
  }

  diary
}

test "the stronger the first pair that we lost to, the fewer wins short we are" {
  (level, margin) = each(
    (Level.novice, "−0.42"),
    (Level.developing, "−0.38"),
    (Level.average, "−0.32"),
    (Level.strong, "−0.27"),
    (Level.elite, "−0.23"),
  )
  expect open_with(up_and_down_season(level), "/#arguments/1").texts(css(".stats .margin"))
    == [margin]
}

test "losing two of three is about as expected against Average pairs, and a hard draw against Strong" {
  (level, row) = each(
    (Level.average, "Cost About as expected 3 1–2 1.48 −0.48"),
    (Level.strong, "Cost Hard draw 3 1–2 0.89 +0.11"),
  )
  var diary = Diary()
  cost = diary.find_or_add_argument("Cost")
  for day in 1..=3 {
    diary.set_opponent_level("Pair {day}", level)
    diary.put_round(round_on(day, "Pair {day}", if day == 2 { :won } else { :lost }, met: [cost]))
  }

  expect table_rows(open_with(diary, "/#arguments")) == [row]
}

// This is a limit that README.md gives.
test "marking a pair stronger whom we've also beaten can put an argument on the short list" {
  var diary = Diary()
  cost = diary.find_or_add_argument("Cost")
  for i, outcome in outcomes("LW".repeat(8)) {
    met: List<Int> = if 1 <= i <= 3 { [] } else { [cost] }
    against: Text? = if i <= 3 { "Oak" } else { none }
    add_round(edit diary, in_2026(10, i + 1), outcome, against: against, met: met)
  }

  tab = open_with(diary, "/")
  expect ranking(tab) == ["Cost About as expected 13 6–7 6.41 −0.41"]
  tab.click("Ratings")
  tab.type("Oak started as", "Elite (1800)")
  expect ranking(tab) == ["Cost Research this 13 6–7 6.56 −0.56"]
}
