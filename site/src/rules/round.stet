// One entry in the diary.
import time { Date }
import ./names { is_same_saved_name }

pub table Side | label: Str {
  pro          | "Pro"
  con          | "Con"
}

pub table Outcome | label: Str       | is_debated: Bool {
  won             | "Won"            | true
  lost            | "Lost"           | true
  bye             | "Bye"            | false
  they_forfeited  | "They forfeited" | false
  we_forfeited    | "We forfeited"   | false
}

claim every outcome: Outcome { outcome.is_debated == (outcome is :won | :lost) }

// These are in the order that a tournament runs them.
pub table Stage    | label: Str {
  round_1          | "Round 1"
  round_2          | "Round 2"
  round_3          | "Round 3"
  round_4          | "Round 4"
  round_5          | "Round 5"
  round_6          | "Round 6"
  round_7          | "Round 7"
  round_8          | "Round 8"
  double_octafinal | "Double octafinal"
  octafinal        | "Octafinal"
  quarterfinal     | "Quarterfinal"
  semifinal        | "Semifinal"
  final            | "Final"
}

// A round names the answers that were used, but not their versions. Those follow from its day, so
// they stay right when a round is logged late, or a date is corrected.
pub data Round {
  key id: Int,
  day: Date,
  tournament: Text = "",
  stage: Stage = :round_1,
  opponent: Text = "",
  side: Side = :pro,
  outcome: Outcome,
  argument_ids: List<Int> = [],
  answer_ids: List<Int> = [],
  notes: Text = "",
}

// A bye names nobody. That isn't the pair whose name a hand-edited backup has left blank.
pub fn Round.is_against(self, pair: Str) -> Bool {
  is_same_saved_name(@opponent, pair) and (@outcome.is_debated or not @opponent.is_empty())
}

// Rounds sort by this into the order in which they took place.
pub fn Round.order(self) -> (Int, Int, Int) { (@day.day_number(), Int(@stage), @id) }

// Rounds take place by day, then by stage, and then in the order that they were first logged.
pub spec fn Round.is_before(self, other: Round) -> Bool {
  if @day != other.day { return @day < other.day }
  if @stage != other.stage { Int(@stage) < Int(other.stage) } else { @id < other.id }
}

pub proof fn order_is_by_time(a: Round, b: Round) {
  about Round.is_before
  claim a.is_before(b) == (a.order() < b.order())
}
