import ./elo { Level }
import ./fixtures { march, round_on }
import ./round { Outcome }

fn ratings_of(season: Season) -> List<(Int, Int, Int)> {
  season.debates
    .map(debate => debate.rated)
    .map(it => (it.ours.whole(), it.theirs.whole(), it.change.whole()))
}

test "both ratings run on from round to round, however a name is capitalized" {
  var levels = Levels {}
  levels.opponents["oak"] = :strong
  rounds = [round_on(1, "Oak", :won), round_on(2, "Elm", :lost), round_on(3, "OAK", :lost)]
  season = Season(rounds, levels)
  expect ratings_of(season) == [(1500, 1650, 23), (1523, 1500, -17), (1505, 1627, -11)]
  expect (season.rating.whole(), season.strength.whole()) == (1495, 1509)
  expect season.debates.map(debate => debate.cost().hundredths()) == [-69, 51, 34]
}

test "rounds are rated by day and then by stage, whatever order they were logged in" {
  final = Round { ..round_on(2, "Oak", :won), id: 1, stage: :final }
  semifinal = Round { ..round_on(2, "Elm", :won), id: 2, stage: :semifinal }
  opener = Round { ..round_on(1, "Ash", :lost), id: 3 }
  season = Season([final, semifinal, opener], Levels {})
  expect season.debates.map(debate => debate.rated.round.opponent) == ["Ash", "Elm", "Oak"]
}

test "rounds of one day and stage are rated as they were first logged, even after an Undo" {
  first = round_on(1, "Oak", :won)
  second = Round { ..round_on(1, "oak", :lost), id: 2 }
  expect ratings_of(Season([second, first], Levels {})) == [(1500, 1500, 16), (1516, 1484, -17)]
}

test "a season of byes and forfeits leaves us where we started" {
  outcome = each(Outcome.bye, Outcome.they_forfeited, Outcome.we_forfeited)
  season = Season([round_on(1, "Oak", outcome, met: [7])], Levels { ours: :strong })
  expect (season.debates.size, season.rating, season.strength) == (0, 1650, 1650)
}

test "a loss to a strong pair after a winning streak costs less than an earlier loss to a weak one" {
  var levels = Levels {}, rounds: List<Round> = [round_on(1, "Weak", :lost)]
  for day in 2..=20 {
    levels.opponents["pair {day}"] = :elite
    rounds.push(round_on(day, "Pair {day}", :won))
  }

  levels.opponents["strong"] = :strong
  rounds.push(round_on(21, "Strong", :lost))
  debates = Season(rounds, levels).debates
  (early, late) = (debates[0], debates[20])

  // By the ratings on the day, the later loss was the bigger upset.
  expect late.rated.ours - late.rated.theirs > early.rated.ours - early.rated.theirs
  expect late.cost() < early.cost()
}

type DayOfMarch = Int where 1 <= it <= 5

// Elo's formula in floats, with an opponent at each level. It returns the cost of each debate.
fn plain_costs(log: [(DayOfMarch, Level, Outcome)]) -> List<F64> {
  var ours = 1500.0, theirs = [1200.0, 1350.0, 1500.0, 1650.0, 1800.0]
  var total = 0.0, played = List<(F64, F64)>()
  for today in 1..=5 {
    for (day, level, outcome) in log {
      if day != today or outcome is not :won | :lost { continue }
      score = if outcome == :won { 1.0 } else { 0.0 }
      played.push((theirs[Int(level)], score))
      total += ours
      points = 32.0 * (score - plain_chance(ours, theirs[Int(level)]))
      ours += points
      theirs[Int(level)] -= points
    }
  }

  average = total / F64(played.size)
  played.map(((rating, score)) => plain_chance(average, rating) - score)
}

fn plain_chance(ours: F64, theirs: F64) -> F64 {
  (1.0 / (1.0 + 10.0.pow((theirs - ours) / 400.0))).clamp(0.01, 0.99)
}

test "a season agrees with a plain model that rounds nothing" (
  log: List<(DayOfMarch, Level, Outcome)>,
) {
  var rounds = List<Round>()
  for id, (day, level, outcome) in log {
    rounds.push(Round { ..round_on(day, level.label, outcome), id })
  }

  levels = Levels { opponents: Map.of(Level.all, level => (Text(level.name), level)) }
  (debates, costs) = (Season(rounds, levels).debates, plain_costs(log))
  expect debates.size == costs.size
  for at, debate in debates { expect (F64(debate.cost()) - costs[at]).abs() <= 0.00001 }
}

test "a period has the debates of its days, with the chances that the whole season gives them" {
  rounds = [1, 2, 3, 4].map(day => round_on(day, "Pair {day}", :lost))
  whole = Season(rounds, Levels {})
  period = Period { scope: :topic(1), name: "Buses", first_day: march(2), end: march(4) }
  expect whole.during(period).debates == whole.debates[1..3]
}
