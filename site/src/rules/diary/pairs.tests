import ../fixtures { march, round_on }
import ../round { Outcome, Stage }

fn opponents_in(diary: Diary) -> List<Text> { diary.rounds.map(round => round.opponent) }

test "a renamed pair keeps its level and all its entries, and its old name is forgotten" {
  var diary = Diary()
  diary.set_opponent_level("Oak", :elite)
  diary.set_opponent_level("Ash", :strong)
  diary.put_round(round_on(1, "Oak", :lost))
  diary.put_round(round_on(2, "Elm", :won))
  diary.put_round(round_on(3, "OAK", :we_forfeited))
  diary.rename_opponent("Oak", "Oakwood")
  diary.rename_opponent("Elm", "Ash")
  expect opponents_in(diary) == ["Oakwood", "Ash", "Oakwood"]
  expect ["Oakwood", "Oak", "Ash"].map(name => diary.levels.of_opponent(name))
    == [:elite, :average, :average]
}

test "merged pairs start from the level of the one debated first: by day, stage, then as logged" {
  // "Oak" is logged first, in Round 2 of March 5.
  (day, stage, outcome, level): (Int, Stage, Outcome, Level) = each(
    (4, :final, :won, :novice),
    (5, :round_1, :won, :novice),
    (5, :round_2, :won, :elite),
    (6, :round_1, :won, :elite),
    (4, :round_1, :they_forfeited, :elite),
    (4, :round_1, :we_forfeited, :elite),
  )
  var diary = Diary()
  diary.set_opponent_level("Oak", :elite)
  diary.set_opponent_level("Yew", :novice)
  diary.put_round(Round { id: 1, day: march(5), stage: :round_2, opponent: "Oak", outcome: :lost })
  diary.put_round(Round { id: 2, day: march(day), stage, opponent: "Yew", outcome })
  diary.put_round(round_on(9, "Yew", :won))
  (from, to) = each(("Oak", "YEW"), ("Yew", "oak"))
  diary.rename_opponent(from, to)
  expect opponents_in(diary) == [to, to, to]
  expect (diary.levels.of_opponent(to), diary.levels.of_opponent(from)) == (level, :average)
}

test "naming a pair that a backup left blank gives the name to no bye" {
  var diary = Diary()
  diary.put_round(round_on(1, "", :bye))
  diary.put_round(round_on(2, "", :lost))
  diary.rename_opponent("", "Oak")
  expect opponents_in(diary) == ["", "Oak"]
}
