// The days and rounds that tests are made of.
import time { Date }
import ./diary { Diary }
import ./playbook { Argument }
import ./round { Outcome, Round }

pub fn march(day: Int) -> Date { Date.of(2025, 3, day) else panic("March has no such day") }

pub fn in_2026(month: Int, day: Int) -> Date {
  Date.of(2026, month, day) else panic("2026 has no such day")
}

// The round's id is its day of the month.
pub fn round_on(
  day: Int,
  opponent: Str,
  outcome: Outcome,
  met: List<Int> = [],
  used: List<Int> = [],
) -> Round {
  Round { id: day, day: march(day), opponent, outcome, argument_ids: met, answer_ids: used }
}

// Adds a round on any day, with a new id. Unless it's told otherwise, the round is against a new,
// Average pair, and met argument 1.
pub fn add_round(
  edit diary: Diary,
  day: Date,
  outcome: Outcome,
  against: Text? = none,
  met: List<Int> = [1],
  used: List<Int> = [],
) {
  id = diary.new_id()
  round = round_on(1, against else "Pair {id}", outcome, met: met, used: used)
  diary.put_round(Round { ..round, id, day })
}

// Each letter, capital or small, is a result: won, lost, a bye or a forfeit.
pub fn outcomes(results: Str) -> List<Outcome> {
  results.upper_ascii().bytes.map(letter => match letter {
    'W' => Outcome.won
    'L' => Outcome.lost
    'B' => Outcome.bye
    'F' => Outcome.they_forfeited
    else => panic("no result has that letter")
  })
}

pub fn argument(id: Int, title: Str) -> Argument { Argument { id, title } }
