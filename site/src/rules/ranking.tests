import random
import ./elo { Level }
import ./fixtures { argument, outcomes, round_on }
import ./ratings { Levels }
import ./round { Round }

fn titles(standings: [Standing]) -> List<Text> { standings.map(it => it.argument.title) }

fn standing(title: Str, wins: Int, losses: Int, expected: Wins) -> Standing {
  Standing { argument: argument(1, title), debates: [], record: Record { wins, losses, expected } }
}

test "three losses to novices outrank four to elite pairs" {
  var levels = Levels {}, rounds = List<Round>()
  for day in 1..=7 {
    levels.opponents["pair {day}"] = if day <= 3 { :novice } else { :elite }
    rounds.push(round_on(day, "Pair {day}", :lost, met: [if day <= 3 { 2 } else { 1 }]))
  }

  ranked = rank([argument(1, "Explained"), argument(2, "Costly")], Season(rounds, levels))
  expect titles(ranked) == ["Costly", "Explained"]
  expect titles(short_list(ranked)) == ["Costly"]
}

test "a round counts in full for each argument in it, and only once" {
  season = Season([round_on(1, "Oak", :lost, met: [1, 2, 2])], Levels {})
  ranked = rank([argument(1, "A"), argument(2, "B"), argument(3, "Unmet")], season)
  expect ranked.map(it => it.record.cost()) == [0.5, 0.5, 0]
}

test "an argument lists the debates that it was met in, in order, with their wins and losses" {
  rounds = [
    round_on(5, "Oak", :lost, met: [1, 1]),
    round_on(4, "Elm", :they_forfeited, met: [1]),
    round_on(3, "Yew", :won, met: [2]),
    round_on(2, "Ash", :won, met: [2, 1]),
    round_on(1, "Fir", :lost, met: [1]),
  ]

  found = Standing.of(argument(1, "Cost"), Season(rounds, Levels {}))
  expect found.debates.map(debate => debate.rated.round.id) == [1, 2, 5]
  expect (found.record.wins, found.record.losses) == (1, 2)
}

test "the short list needs three meetings and half a win as shown, and skips what's set aside" {
  var old_topic = standing("Old topic", 0, 5, 3)
  old_topic.argument.is_set_aside = true
  ranked = [
    old_topic,
    standing("Rare", 0, 2, 1.8),
    standing("Enough", 1, 2, 1.495),
    standing("Cheap", 1, 2, 1.494999),
  ]
  expect titles(short_list(ranked)) == ["Enough"]
}

test "the short list stops at three" {
  ranked = ["A", "B", "C", "D"].map(title => standing(title, 0, 3, 1.5))
  expect titles(short_list(ranked)) == ["A", "B", "C"]
}

test "an argument that isn't on the short list is given the reason" {
  expect standing("A", 0, 3, 1.5).status([]) == :next_in_line
  expect standing("A", 0, 2, 1.5).status([]) == :too_few
  expect standing("A", 0, 3, 0.45).status([]) == :hard_draw
  expect standing("A", 2, 2, 2.1).status([]) == :in_hand
}

test "a losing record is a hard draw only if our average chance was under 45%" {
  expect standing("A", 1, 2, 1.349999).status([]) == :hard_draw
  expect standing("A", 1, 2, 1.35).status([]) == :as_expected
  expect standing("A", 14, 15, 14.32).status([]) == :as_expected
  expect standing("A", 2, 2, 1).status([]) == :in_hand
}

// Some pairs are met again, and "Cost" is met in two rounds in five. Each result is a coin's toss,
// or else is likelier to be a win against a weaker pair.
fn drawn_season(seed: Int, is_toss: Bool) -> (List<Round>, Levels) {
  var rng = random.new(seed), rounds = List<Round>(), levels = Levels {}
  for id in 0..rng.between(20, 100) {
    pair = "pair {rng.below(100)}"
    level = levels.opponents.get_or_insert(pair, Level.all[rng.below(5)])
    is_win = rng.chance(if is_toss { 0.5 } else { [0.85, 0.7, 0.5, 0.3, 0.15][Int(level)] })
    met: List<Int> = if rng.chance(0.4) { [1] } else { [] }
    rounds.push(Round { ..round_on(1, pair, if is_win { :won } else { :lost }, met: met), id })
  }

  (rounds, levels)
}

fn shown_cost(rounds: [Round], levels: Levels) -> Int {
  Standing.of(argument(1, "Cost"), Season(rounds, levels)).record.cost().hundredths()
}

test "raising the level of a pair who beat us with an argument doesn't raise its wins short" (
  seed: Int,
  is_toss: Bool,
) {
  (rounds, levels) = drawn_season(seed, is_toss)
  before = shown_cost(rounds, levels)
  for loss in rounds.filter(round => round.outcome == :lost and round.argument_ids.has(1)) {
    if rounds.count(round => round.opponent == loss.opponent) > 1 { continue }
    var raised = copy levels
    raised.opponents[loss.opponent] =
      Level.all.get(Int(levels.of_opponent(loss.opponent)) + 1) else continue
    expect shown_cost(rounds, raised) <= before
  }
}

// These two are the limits that README.md gives.
test "an argument that's met in every round of a long season can still rise slightly" {
  rounds = List.filled_by(100, id => Round { ..round_on(1, "pair {id}", :lost, met: [1]), id })
  (level, hundredths) = each((Level.strong, 1306), (Level.elite, 1312))
  var levels = Levels {}
  levels.opponents["pair 0"] = level
  expect shown_cost(rounds, levels) == hundredths
}

test "so can one that's met in two rounds in five, if nearly every round is lost" {
  // A digit is a new pair's level, and a capital is a round in which "Cost" was met.
  draw = "433411320330101033301004143130044402404113400234013131113212"
  results = "wlLlllLLLLlLLWLLlLlLllLllllllllwllllllLLlLlWLLLllllLllLlWLll"
  var rounds = List<Round>(), levels = Levels {}
  for id, outcome in outcomes(results) {
    levels.opponents["pair {id}"] = Level.all[draw[id] - '0']
    met: List<Int> = if results[id] is 'W' | 'L' { [1] } else { [] }
    rounds.push(Round { ..round_on(1, "pair {id}", outcome, met: met), id })
  }

  expect shown_cost(rounds, levels) == 476
  levels.opponents["pair 2"] = :elite
  expect shown_cost(rounds, levels) == 477
}
