// How a set of debates went, beside how they were expected to go.
import ./elo { Wins }
import ./season { Debate }

pub data Record { wins: Int, losses: Int, expected: Wins }

pub fn Record.of(debates: [Debate]) -> Record {
  claim result.wins == debates.count(debate => debate.rated.round.outcome == :won)
  claim result.losses == debates.count(debate => debate.rated.round.outcome != :won)
  claim result.expected == debates.sum(debate => Wins(debate.chance))
  claim result.rounds() == debates.size
  claim result.cost() == debates.sum(debate => debate.cost())

  var record = Record { wins: 0, losses: 0, expected: 0 }
  for debate in debates {
    if debate.is_win() { record.wins += 1 } else { record.losses += 1 }
    record.expected += debate.chance
  }

  record
}

pub fn Record.rounds(self) -> Int { @wins + @losses }

// How far the wins fell short of what was expected.
pub fn Record.cost(self) -> Wins { @expected - Wins(@wins) }
