// The running ratings, which are worked out afresh from the rounds whenever the diary changes.
import ./elo { Level, Points }
import ./names { saved_key }
import ./round { Round }

// Where each pair's rating starts. An opponent is known by the `saved_key` of their name.
pub data Levels { ours: Level = :average, opponents: Map<Text, Level> = Map() }

pub fn Levels.of_opponent(self, name: Str) -> Level {
  @opponents.get(saved_key(name)) else :average
}

// A debated round, with both ratings as they were going into it, and the change in ours.
pub data Rated { round: Round, ours: Points, theirs: Points, change: Points }

pub fn Rated.ours_after(self) -> Points { @ours + @change }
pub fn Rated.theirs_after(self) -> Points { @theirs - @change }

// Our rating is where the last of these debates left it, or else our starting level.
pub spec fn our_rating_after(history: [Rated], levels: Levels) -> Points {
  last = history.last() else return Points(levels.ours.rating)
  last.ours + last.change
}

// A pair's rating is where the last of their own debates left it, or else their starting level.
pub spec fn their_rating_after(history: [Rated], key: Text, levels: Levels) -> Points {
  last = history.last() else return Points((levels.opponents.get(key) else Level.average).rating)
  if saved_key(last.round.opponent) == key { return last.theirs - last.change }
  their_rating_after(history[..history.size - 1], key, levels)
}

// Both pairs go into each debate with their own ratings, which then move by Elo's rule.
pub spec fn is_running(history: [Rated], levels: Levels) -> Bool {
  every at, rated in history {
    rated.ours == our_rating_after(history[..at], levels)
      and rated.theirs == their_rating_after(history[..at], saved_key(rated.round.opponent), levels)
      and rated.change
        == elo.change(elo.chance(rated.ours, rated.theirs), rated.round.outcome == :won)
  }
}

// Rates the rounds one after another, in the order that they're given.
pub fn rate(rounds: [Round], levels: Levels) -> List<Rated> {
  claim identical(result.map(rated => rated.round), rounds)
  claim is_running(result, levels)

  var history = List<Rated>(), ours = Points(levels.ours.rating), opponents = Map<Text, Points>()
  for round in rounds {
    invariant is_running(history, levels) and ours == our_rating_after(history, levels)
    invariant every key: Text {
      their_rating_after(history, key, levels)
        == (opponents.get(key) else their_rating_after([], key, levels))
    }

    name = saved_key(round.opponent)
    theirs = opponents.get(name) else Points(levels.of_opponent(round.opponent).rating)
    change = elo.change(elo.chance(ours, theirs), round.outcome == :won)
    history.push(Rated { round, ours, theirs, change })
    ours += change
    opponents[name] = theirs - change
  }

  history
}
