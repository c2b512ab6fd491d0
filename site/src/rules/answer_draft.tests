import ./fixtures { march, round_on }
import ./season { Season }
import ./versions

// The diary has one argument, whose id is 1, and one answer to it, whose id is 2.
fn diary_with(rounds: [Round]) -> Diary {
  var diary = Diary()
  argument_id = diary.find_or_add_argument("Cost")
  _ = diary.add_answer(argument_id, "Pays back", "first")
  for round in rounds { diary.put_round(round) }
  diary
}

fn offered_day(diary: Diary, today: Date) -> Date? {
  AnswerDraft.rewriting(diary.answers[0], diary, today).first_day
}

test "a rewrite starts today, or else after the last debate that used the answer" {
  diary = diary_with([round_on(9, "Oak", :won, used: [2]), round_on(3, "Elm", :lost, used: [2])])
  expect offered_day(diary, march(11)) == march(11)
  expect offered_day(diary, march(9)) == march(10)
  expect offered_day(diary, march(8)) == march(10)
}

test "a forfeit, or a debate without the answer, doesn't put a rewrite off" {
  diary = diary_with([round_on(9, "Oak", :we_forfeited, used: [2]), round_on(10, "Elm", :won)])
  expect offered_day(diary, march(9)) == march(9)
}

test "a second rewrite starts after the first, even if that hasn't begun" {
  var diary = diary_with([])
  diary.change_wording(2, it => it.rewrite(march(20), "second"))
  expect offered_day(diary, march(9)) == march(21)
}

test "no day is offered if a backup has a round on the calendar's last day" {
  last_day = Date.of(9999, 12, 31) else panic("the calendar ends sooner")
  diary = diary_with([Round { ..round_on(3, "Oak", :won, used: [2]), day: last_day }])
  expect offered_day(diary, march(9)) is none
}

fn rounds_by_version(diary: Diary) -> List<List<Int>> {
  versions.of_answer(diary.answers[0], Season(diary.rounds, diary.levels))
    .map(version => version.debates.map(debate => debate.rated.round.id))
}

test "every date for a correction is accepted or refused, and moves the rounds that it counted" {
  rounds = [1, 2, 3, 4, 5, 6, 7].map(day => round_on(day, "Oak", :lost, used: [2]))
  var diary = diary_with(rounds)
  diary.put_round(Round { ..round_on(4, "Elm", :they_forfeited, used: [2]), id: 8 })
  diary.put_round(Round { ..round_on(3, "Yew", :won), id: 9 })
  for day in [2, 4, 7] {
    diary.change_wording(2, it => it.rewrite(march(day), "from {day}"))
  }

  day = each(1..=8)
  draft = AnswerDraft { ..AnswerDraft.correcting(diary.answers[0], 2), first_day: march(day) }
  counted = draft.rounds_moved(diary)
  if day <= 2 or day >= 7 {
    expect draft.save(edit diary) fails :clash(_)
    expect counted == 0
    return
  }

  draft.save(edit diary)
  expect (counted, rounds_by_version(diary)) == match day {
    3 => (1, [[1], [2], [3, 4, 5, 6], [7]])
    4 => (0, [[1], [2, 3], [4, 5, 6], [7]])
    5 => (1, [[1], [2, 3, 4], [5, 6], [7]])
    else => (2, [[1], [2, 3, 4, 5], [6], [7]])
  }
}
