// The running ratings, which are worked out afresh from the rounds whenever the diary changes.
import unicode
import ./elo { Level }
import ./round { Round }

// Where each pair's rating starts. An opponent is known by the `name_key` of their name.
pub data Levels { ours: Level = :average, opponents: Map<Text, Level> = Map() }

pub fn Levels.of_opponent(self, name: Str) -> Level {
  @opponents.get(unicode.name_key(name)) else :average
}

// A debated round, with both ratings as they were going into it, and the change in ours.
pub data Rated { round: Round, ours: Int, theirs: Int, change: Int }

pub fn Rated.ours_after(self) -> Int { @ours + @change }
pub fn Rated.theirs_after(self) -> Int { @theirs - @change }

// Rates the rounds one after another, in the order that they're given.
pub fn rate(rounds: [Round], levels: Levels) -> List<Rated> {
  claim identical(result.map(rated => rated.round), rounds)

  var history = List<Rated>(), ours = levels.ours.rating, opponents = Map<Text, Int>()
  for round in rounds {
    name = unicode.name_key(round.opponent)
    theirs = opponents.get(name) else levels.of_opponent(round.opponent).rating
    change = elo.change(elo.chance(ours, theirs), round.outcome == :won)
    history.push(Rated { round, ours, theirs, change })
    ours += change
    opponents[name] = theirs - change
  }

  history
}
