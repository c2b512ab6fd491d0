// The diaries that page tests start from.
import time { Date }
import ../rules/diary { Diary }
import ../rules/fixtures { add_round, in_2026, march, round_on }
import ../rules/topics { Topic }

// Its figures were worked out separately from Elo's formula.
//
//   March  Opponent  Result  Ours  Theirs  Change  Chance
//       1  Oak       lost    1500    1200     -27     82%
//       2  Elm       lost    1473    1500     -15     45%
//       3  Yew       lost    1458    1800      -4     13%
//      10  Yew       lost    1454    1804      -4     13%
//      11  Elm       won     1450    1515     +19     43%
//      12  Oak       won     1469    1227      +6     80%
//      13  Oak       lost    1476    1221     -26     81%
//
// Our rating ends at 1450, and its average is 1469. To a hundredth of a percent, the chances are
// 82.44, 45.50, 12.93, 12.67, 43.40, 80.06 and 80.64, and it's those that are added up.
pub fn small_season() -> Diary {
  var diary = Diary()
  cost = diary.find_or_add_argument("Cost")
  safety = diary.find_or_add_argument("Safety")
  pays_back = diary.add_answer(cost, "Pays back", "It pays for itself.")
  diary.set_opponent_level("Oak", :novice)
  diary.set_opponent_level("Yew", :elite)

  diary.put_round(round_on(1, "Oak", :lost, met: [cost], used: [pays_back]))
  diary.put_round(round_on(2, "Elm", :lost, met: [cost], used: [pays_back]))
  diary.put_round(round_on(3, "Yew", :lost, met: [cost, safety], used: [pays_back]))
  diary.put_round(round_on(4, "", :bye))
  diary.put_round(round_on(10, "Yew", :lost, met: [safety]))
  diary.put_round(round_on(11, "Elm", :won, met: [cost, safety], used: [pays_back]))
  diary.put_round(round_on(12, "Oak", :won, met: [cost], used: [pays_back]))
  diary.put_round(round_on(13, "Oak", :lost, met: [cost], used: [pays_back]))
  diary
}

// "Pays back" is rewritten on the day of the fourth round that it was used in.
pub fn rewritten_season() -> Diary {
  var diary = small_season()
  diary.change_wording(diary.answers[0].id, it => it.rewrite(march(11), "A levy pays for it."))
  diary
}

// "Oak A/B" is a slip for "Oak AB", so "Cost" gets the blame for two losses to an Elite pair.
pub fn base_diary() -> Diary {
  var diary = Diary()
  _ = diary.add_answer(diary.find_or_add_argument("Cost"), "Pays back", "")
  diary.set_opponent_level("Oak AB", :elite)
  add_round(edit diary, in_2026(10, 3), :lost, against: "Oak AB")
  add_round(edit diary, in_2026(10, 10), :won, against: "Elm")
  add_round(edit diary, in_2026(10, 17), :lost, against: "Oak A/B")
  add_round(edit diary, in_2026(10, 24), :lost, against: "Oak A/B")
  diary
}

pub fn add_topic(edit diary: Diary, name: Str, first_day: Date) {
  id = diary.new_id()
  diary.put_topic(Topic { id, name, first_day })
}

// "Cost" is argument 1, and hasn't been met yet.
pub fn buses_and_housing() -> Diary {
  var diary = Diary()
  _ = diary.find_or_add_argument("Cost")
  add_topic(edit diary, "Buses", in_2026(9, 1))
  add_topic(edit diary, "Housing", in_2026(11, 1))
  diary
}

// "Cost" goes 0–4 in "Buses" and 3–0 in "Housing", where "Rents" goes 0–3.
pub fn two_topic_season() -> Diary {
  var diary = buses_and_housing()
  rents = diary.find_or_add_argument("Rents")
  for day in [10, 17, 24, 31] { add_round(edit diary, in_2026(10, day), :lost) }
  for day in [1, 7, 8] { add_round(edit diary, in_2026(11, day), :won) }
  for day in [14, 21, 28] { add_round(edit diary, in_2026(11, day), :lost, met: [rents]) }
  diary
}
