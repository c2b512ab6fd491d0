import ./elo { Chance }
import ./fixtures { round_on }
import ./ratings { Rated }

// `results` has a W or an L for each round.
fn debates(results: Str, chance: Chance = 0.5) -> List<Debate> {
  results.bytes.map(letter => {
    round = round_on(1, "Oak", if letter == 'W' { :won } else { :lost })
    Debate { rated: Rated { round, ours: 1500, theirs: 1500, change: 0 }, chance }
  })
}

fn version(index: Size, results: Str) -> Version {
  Version { index, text: "", first_day: none, last_day: none, debates: debates(results) }
}

test "a verdict needs three rounds on each side" {
  expect judge(debates("LLL"), debates("WW")) == :too_early
  expect judge(debates("LL"), debates("WWW")) == :no_baseline
}

test "a verdict says whether luck could explain the change" {
  expect judge(debates("LLL"), debates("WWW")) == :clearly_better
  expect judge(debates("LLW"), debates("WWL")) == :better
  expect judge(debates("WWL"), debates("LLW")) == :worse
  expect judge(debates("WWW"), debates("LLL")) == :clearly_worse
}

test "winning more against an easier draw is no improvement" {
  expect judge(debates("WLLL", chance: 0.25), debates("WWWL", chance: 0.75)) == :same
}

test "a change starts at a tenth of a win per round" {
  expect judge(debates("WLL"), debates("WLL", chance: 0.400001)) == :same
  expect judge(debates("WLL"), debates("WLL", chance: 0.4)) == :better
}

test "a version that was hardly used is passed over as the one to compare with" {
  all = [version(0, "LLL"), version(1, "W"), version(2, "WWW")]
  expect compare(all, 0) is none
  expect compare(all, 2).map(it => (it.before.number(), it.verdict)) == some((1, :clearly_better))
}
