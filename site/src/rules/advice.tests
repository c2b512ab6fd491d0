import ./fixtures { argument, march, outcomes, round_on }
import ./ratings { Levels }
import ./round { Round }
import ./wording { Wording }

// `results` has a letter for each day from March 1. W and L used the answer, and l didn't.
fn advice_after(results: Str, answers: [Answer], period: Period = periods.whole_season) -> Advice {
  var rounds = List<Round>()
  for i, outcome in outcomes(results) {
    used: List<Int> = if results[i] == 'l' { [] } else { [2] }
    rounds.push(round_on(i + 1, "Pair {i}", outcome, met: [1], used: used))
  }

  season = Season(rounds, Levels {}).during(period)
  for_argument(Standing.of(argument(1, "Cost"), season), answers, season, period)
}

test "a version that's shown as 0.00 against expectation is holding up" {
  expect is_holding_up(Record { wins: 2, losses: 2, expected: 2.004999 })
  expect not is_holding_up(Record { wins: 2, losses: 2, expected: 2.005 })
}

test "the advice goes by the latest version of the answer" {
  var answer = Answer { id: 2, argument_id: 1, title: "Reply", wording: Wording("old") }
  expect advice_after("lll", []) == :write_answer
  expect advice_after("LLLlll", [answer]) == :rewrite("Reply")
  expect advice_after("LLLllll", [answer]) == :use_answer

  answer.wording.rewrite(march(4), "new")
  expect advice_after("LLLWW", [answer]) == :try_out("Reply")
  expect advice_after("LLLWWL", [answer]) == :keep("Reply")
  expect advice_after("LLLWLL", [answer]) == :rewrite("Reply")
}

test "in a topic, the advice goes by the last version that was in use during it" {
  var answer = Answer { id: 2, argument_id: 1, title: "Reply", wording: Wording("old") }
  answer.wording.rewrite(march(4), "new")
  buses = Period { scope: :topic(3), name: "Buses", first_day: march(1), end: march(4) }
  expect advice_after("LLLWWW", [answer], period: buses) == :rewrite("Reply")
  expect advice_after("LLLWWW", [answer], period: Period { ..buses, end: march(5) })
    == :try_out("Reply")
}
