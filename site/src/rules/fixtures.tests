import time { Date }
import ./playbook { Argument }
import ./round { Outcome, Round }

pub fn march(day: Int) -> Date { Date.of(2025, 3, day) else panic("March has no such day") }

pub fn in_2026(month: Int, day: Int) -> Date {
  Date.of(2026, month, day) else panic("2026 has no such day")
}

// The round's id is its day of the month.
pub fn round_on(
  day: Int,
  opponent: Str,
  outcome: Outcome,
  met: List<Int> = [],
  used: List<Int> = [],
) -> Round {
  Round { id: day, day: march(day), opponent, outcome, argument_ids: met, answer_ids: used }
}

pub fn argument(id: Int, title: Str) -> Argument { Argument { id, title } }
