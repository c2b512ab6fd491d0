import ./fixtures { march, round_on }
import ./ratings { Levels }
import ./wording { Wording }

test "a version gets the debated rounds of its own days in which the answer was used" {
  var answer = Answer { id: 5, argument_id: 1, title: "Reply", wording: Wording("old") }
  answer.wording.rewrite(march(10), "new")
  rounds = [
    round_on(10, "Oak", :won, used: [5]),
    round_on(11, "Elm", :won, used: [6]),
    round_on(12, "Ash", :they_forfeited, used: [5]),
    round_on(8, "", :bye),
    round_on(9, "Yew", :lost, used: [5]),
  ]

  found = of_answer(answer, Season(rounds, Levels {}))
  expect found.map(version => version.debates.map(debate => debate.rated.round.id)) == [[9], [10]]
  expect found.map(version => version.other_rounds.map(it => it.rated.round.id)) == [[], [11]]
  expect found[0].first_day is none and found[0].last_day == march(9)
  expect found[1].first_day == march(10) and found[1].last_day is none
}
