// Compares each result with what was expected. Every rating and record on the page is read from a
// Season, and a Season holds no bye or forfeit.
import ./elo { Chance, Points, Wins }
import ./periods { Period }
import ./ratings { Levels, Rated }
import ./round { Round }

// A round that was debated, and our chance of winning it.
pub data Debate { rated: Rated, chance: Chance }

pub fn Debate.is_win(self) -> Bool { @rated.round.outcome == :won }

// How heavily the round counts against each argument that was met in it. A win has a negative
// cost. The cost isn't shared out among the arguments, since a loss to a strong pair who ran one
// argument could then outweigh a loss to a weak pair who ran three.
pub fn Debate.cost(self) -> Wins {
  claim (result < 0) == (@rated.round.outcome == :won)

  if @is_win() { @chance - 1 } else { @chance }
}

// `strength` is our average rating over the season, and every chance is measured from it. If each
// were measured from our rating on the day, then a loss to a strong pair at our peak could cost
// more than a loss to a weaker pair during a slump.
pub type Season {
  pub readonly debates: List<Debate>,
  pub readonly rating: Points,
  pub readonly strength: Points,
}
  claim every debate in @debates { debate.rated.round.outcome is :won | :lost }
  claim every debate in @debates { debate.chance == elo.chance(@strength, debate.rated.theirs) }

// Each debated round is there exactly once, in the order that they took place, however they were
// logged.
pub spec fn are_debates_in_order(in_order: [Round], rounds: [Round]) -> Bool {
  is_permutation(in_order, rounds.filter(round => round.outcome.is_debated))
    and every later in 0..in_order.size {
      every earlier in 0..later { not in_order[later].is_before(in_order[earlier]) }
    }
}

// The debates are rated in that order. So `theirs`, which says who is stronger, is that opponent's
// own rating going into the round.
pub spec fn Season.is_of(self, rounds: [Round], levels: Levels) -> Bool {
  history = @debates.map(debate => debate.rated)
  are_debates_in_order(@debates.map(debate => debate.rated.round), rounds)
    and ratings.is_running(history, levels)
    and @rating == ratings.our_rating_after(history, levels)
    and @strength.units
      == if history.is_empty() {
        Points(levels.ours.rating).units
      } else {
        history.sum(rated => rated.ours.units) / history.size
      }
}

pub fn Season.new(rounds: [Round], levels: Levels) -> Season {
  claim result.is_of(rounds, levels)

  debated = rounds.filter(round => round.outcome.is_debated)
  history = ratings.rate(debated.sorted_by(round => round.order()), levels)
  strength = average_rating(history) else Points(levels.ours.rating)
  debates = history.map(rated => Debate { rated, chance: elo.chance(strength, rated.theirs) })
  prove identical(debates.map(debate => debate.rated.round), history.map(rated => rated.round))
  Season { debates, rating: history.last()?.ours_after() else Points(levels.ours.rating), strength }
}

// Just the debates on the period's days, with the ratings and chances that the whole season gives.
pub fn Season.during(self, period: Period) -> Season {
  claim identical(result.debates, @debates.filter(debate => period.has(debate.rated.round.day)))
  claim result.rating == @rating and result.strength == @strength
  claim if period == periods.whole_season { identical(result, self) }

  debates = @debates.filter(debate => period.has(debate.rated.round.day))
  Season { debates, rating: @rating, strength: @strength }
}

fn average_rating(history: [Rated]) -> Points? {
  if history.is_empty() { return none }
  Points.units(history.sum(rated => rated.ours.units) / history.size)
}

// A bye or a forfeit can go anywhere in the diary, and hold anything, and the season is the same.
pub proof fn byes_and_forfeits_change_nothing(
  without: List<Round>,
  with_it: List<Round>,
  at: Size,
  walkover: Round,
  levels: Levels,
) {
  require walkover.outcome is :bye | :they_forfeited | :we_forfeited
  require at <= without.size and identical(with_it, without[..at] + [walkover] + without[at..])
  claim identical(Season(with_it, levels), Season(without, levels))
}

// This holds for any two losses in a season, however our own rating moved between them.
pub proof fn losing_to_the_stronger_costs_no_more(season: Season, a: Debate, b: Debate) {
  require season.debates.has(a) and season.debates.has(b)
  require a.rated.round.outcome == :lost and b.rated.round.outcome == :lost
  require a.rated.theirs >= b.rated.theirs
  claim 0 < a.cost() <= b.cost()

  elo.stronger_is_no_easier(season.strength, b.rated.theirs, a.rated.theirs)
}
