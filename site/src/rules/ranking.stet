// Ranks the arguments by the wins that they've cost. That total is how often an argument came up
// times what it cost each time, so it takes both to reach the top.
import ./elo { Wins }
import ./playbook { Argument }
import ./record { Record }
import ./season { Debate, Season }

pub const short_list_size = 3

// One or two bad rounds aren't a pattern, and nor is what's shown as less than half a win.
pub const min_meetings = 3
const min_hundredths = 50

// A draw is hard if our average chance was under this.
const hard_chance: Wins = 0.45

pub data Standing { argument: Argument, debates: List<Debate>, record: Record }

pub fn Standing.of(argument: Argument, season: Season) -> Standing {
  // An argument is charged the whole cost of each debate that it was met in, and nothing else.
  spec met_in = season.debates.filter(debate => debate.rated.round.argument_ids.has(argument.id))
  claim result.record.cost() == met_in.sum(debate => debate.cost())

  // It lists just those debates, in the season's order, and its figures are theirs.
  claim result.argument == argument and identical(result.debates, met_in)
  claim result.record.wins == met_in.count(debate => debate.rated.round.outcome == :won)
  claim result.record.losses == met_in.count(debate => debate.rated.round.outcome == :lost)
  claim result.record.expected == met_in.sum(debate => Wins(debate.chance))

  debates = season.debates.filter(debate => debate.rated.round.argument_ids.has(argument.id))
  Standing { argument, debates, record: Record.of(debates) }
}

pub fn rank(arguments: [Argument], season: Season) -> List<Standing> {
  claim is_permutation(result, arguments.map(argument => Standing.of(argument, season)))
  claim every later in 0..result.size {
    every earlier in 0..later { result[earlier].record.cost() >= result[later].record.cost() }
  }

  standings = arguments.map(argument => Standing.of(argument, season))
  standings.sorted_by(standing => (-standing.record.cost(), -standing.record.rounds()))
}

fn Standing.needs_research(self) -> Bool {
  not @argument.is_set_aside
    and @record.rounds() >= min_meetings
    and @record.cost().hundredths() >= min_hundredths
}

pub fn short_list(ranked: [Standing]) -> List<Standing> {
  spec in_need = ranked.filter(standing => standing.needs_research())
  claim result.is_prefix_of(in_need) and result.size == min(3, in_need.size)

  // Nobody is sent to research a one-off, or an argument whose losses the opposition explains.
  claim every standing in result {
    standing.record.rounds() >= 3 and Wins(standing.record.wins) < standing.record.expected
  }

  var chosen = ranked.filter(standing => standing.needs_research())
  chosen.truncate(short_list_size)
  chosen
}

pub table Status | label: Str {
  research       | "Research this"
  next_in_line   | "Next in line"
  hard_draw      | "Hard draw"
  as_expected    | "About as expected"
  in_hand        | "In hand"
  too_few        | "Too few rounds"
  set_aside      | "Set aside"
}

pub fn Standing.status(self, listed: [Standing]) -> Status {
  if listed.any(other => other.argument.id == @argument.id) { return :research }
  if @needs_research() { return :next_in_line }
  if @argument.is_set_aside { return :set_aside }
  if @record.rounds() < min_meetings { return :too_few }
  if @record.losses <= @record.wins { return :in_hand }
  if @record.expected < hard_chance * @record.rounds() { :hard_draw } else { :as_expected }
}
