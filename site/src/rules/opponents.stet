import ./elo { Points }
import ./names { saved_key }
import ./record { Record }
import ./season { Debate, Season }

pub data Opponent { name: Text, rating: Points, record: Record }

// Every pair that we've debated, under the name that they were first logged with.
pub fn of_season(season: Season) -> List<Opponent> {
  var meetings = Map<Text, List<Debate>>()
  for debate in season.debates {
    meetings.get_or_insert(saved_key(debate.rated.round.opponent), []).push(debate)
  }

  meetings.map((_, debates) => Opponent {
    name: debates[0].rated.round.opponent,
    rating: debates[debates.size - 1].rated.theirs_after(),
    record: Record.of(debates),
  })
}
