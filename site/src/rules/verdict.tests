import ./elo { Chance }
import ./fixtures { outcomes, round_on }
import ./ratings { Rated }

fn debates(results: Str, chance: Chance = 0.5) -> List<Debate> {
  outcomes(results).map(outcome => {
    round = round_on(1, "Oak", outcome)
    Debate { rated: Rated { round, ours: 1500, theirs: 1500, change: 0 }, chance }
  })
}

fn version(index: Size, results: Str, others: Str = "") -> Version {
  Version {
    index,
    text: "",
    first_day: none,
    last_day: none,
    debates: debates(results),
    other_rounds: debates(others),
  }
}

test "a verdict needs three rounds on each side" {
  expect judge(debates("LLL"), debates("WW")) == :too_early
  expect judge(debates("LL"), debates("WWW")) == :no_baseline
}

test "a verdict says whether luck could explain the change" {
  expect judge(debates("LLL"), debates("WWW")) == :clearly_better
  expect judge(debates("LLW"), debates("WWL")) == :better
  expect judge(debates("WWL"), debates("LLW")) == :worse
  expect judge(debates("WWW"), debates("LLL")) == :clearly_worse
}

test "winning more against an easier draw is no improvement" {
  expect judge(debates("WLLL", chance: 0.25), debates("WWWL", chance: 0.75)) == :same
}

test "a change starts at a tenth of a win per round" {
  expect judge(debates("WLL"), debates("WLL", chance: 0.400001)) == :same
  expect judge(debates("WLL"), debates("WLL", chance: 0.4)) == :better
}

test "a version that was hardly used is passed over as the one to compare with" {
  all = [version(0, "LLL"), version(1, "W"), version(2, "WWW")]
  expect compare(all, 0) is none
  expect compare(all, 2).map(it => (it.before.number(), it.verdict)) == some((1, :clearly_better))
}

type Few = Int where 0 <= it <= 3

table Draw | percent: Int {
  hard     | 25
  even     | 50
  easy     | 75
}

data Run { wins: Few, losses: Few, draw: Draw }

fn Run.size(self) -> Int { @wins + @losses }

fn Run.debates(self) -> List<Debate> {
  debates("W".repeat(@wins) + "L".repeat(@losses), chance: Wins.units(@draw.percent * 10_000))
}

// The wins above expectation per round, in 6,000ths so that it's exact.
fn Run.margin(self) -> Int { 6000 * @wins / @size() - 60 * @draw.percent }

fn label_of(used: (Run, Run), others: (List<Debate>, List<Debate>)) -> Text {
  before = Version { ..version(0, ""), debates: used.0.debates(), other_rounds: others.0 }
  after = Version { ..version(1, ""), debates: used.1.debates(), other_rounds: others.1 }
  compare([before, after], 1)?.verdict.label else panic("a rewrite has a verdict")
}

test "other rounds change a verdict just when they went the same way, at least half as far" (
  used: (Run, Run),
  draws: (Draw, Draw),
) {
  alone = label_of(used, ([], []))
  for counts in 0..256 {
    before = Run { wins: counts % 4, losses: counts / 4 % 4, draw: draws.0 }
    after = Run { wins: counts / 16 % 4, losses: counts / 64, draw: draws.1 }
    var due = copy alone
    if before.size() >= 3 and after.size() >= 3 {
      for (word, way) in [("Better", 1), ("Worse", -1)] {
        if not alone.lower_ascii().contains(word.lower_ascii()) { continue }
        if 2 * way * (after.margin() - before.margin())
            >= way * (used.1.margin() - used.0.margin()) {
          due = "{word}, but so were your other rounds"
        }
      }
    }

    expect label_of(used, (before.debates(), after.debates())) == due
  }
}
