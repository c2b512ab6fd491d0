import ./fixtures { march }

fn filled_in() -> RoundDraft {
  RoundDraft {
    day: march(5),
    opponent: " Oak ",
    first_impression: :elite,
    side: :con,
    outcome: :lost,
    met: [Met { title: "Cost", new_answer: "It pays back" }],
  }
}

test "an argument or an answer that's typed again is the same one" {
  var diary = Diary()
  first = filled_in().save(edit diary, march(5))
  again = RoundDraft { ..filled_in(), met: [Met { title: " COST", new_answer: "it pays back" }] }
  second = again.save(edit diary, march(5))
  expect (diary.rounds.size, diary.arguments.size, diary.answers.size) == (2, 1, 1)
  expect (second.argument_ids, second.answer_ids) == (first.argument_ids, first.answer_ids)
}

test "the first impression comes from the first debate, and not from a forfeit or a rematch" {
  var diary = Diary()
  as_novice = RoundDraft { ..filled_in(), first_impression: :novice }
  for draft in [RoundDraft { ..as_novice, outcome: :they_forfeited }, filled_in(), as_novice] {
    _ = draft.save(edit diary, march(5))
  }

  expect diary.levels.of_opponent("oak") == :elite
}

test "a draft with something missing is refused" {
  var diary = Diary()
  today = march(5)
  expect filled_in().save(edit diary, march(4)) fails :future_day
  expect RoundDraft { ..filled_in(), day: none }.save(edit diary, today) fails :no_day
  expect RoundDraft { ..filled_in(), outcome: none }.save(edit diary, today) fails :no_outcome
  expect RoundDraft { ..filled_in(), opponent: " " }.save(edit diary, today) fails :no_opponent
  expect RoundDraft { ..filled_in(), side: none }.save(edit diary, today) fails :no_side
}

test "the next round of the day is at the same tournament, one stage on" {
  var diary = Diary()
  _ = RoundDraft { ..filled_in(), tournament: "State", stage: :round_3 }.save(edit diary, march(5))
  expect RoundDraft.next(diary, march(5))
    == RoundDraft { day: march(5), tournament: "State", stage: :round_4 }
  expect RoundDraft.next(diary, march(12)) == RoundDraft { day: march(12) }
}

test "a tick that the form no longer shows isn't saved" {
  var diary = Diary()
  safety = diary.find_or_add_argument("Safety")
  lights = diary.add_answer(safety, "Lights", "")
  draft = RoundDraft { ..filled_in(), met: [Met { title: "Cost", answer_ids: [lights, 99] }] }
  expect draft.save(edit diary, march(5)).answer_ids == []
}

test "a bye or a forfeit adds its round, and nothing else that was left in the form" {
  var diary = Diary()
  outcome = each(Outcome.bye, Outcome.they_forfeited, Outcome.we_forfeited)
  round = RoundDraft { ..filled_in(), outcome }.save(edit diary, march(5))
  expect diary.rounds == [round] and round.argument_ids == [] and round.answer_ids == []
  expect diary.arguments == [] and diary.answers == [] and diary.levels == Diary().levels
}
