// Judges whether a rewrite helped. It goes by results against expectation, so that an easy draw
// doesn't flatter a version, and beside our other rounds, so that a good spell doesn't either.
import ./elo { Wins }
import ./season { Debate }
import ./versions { Version }

// A version needs this many rounds before it's compared with another.
pub const min_rounds = 3

// A smaller difference than this, in wins per round, is called no change.
const min_gain: Wins = 0.1

// Luck alone gives a gap of this many standard errors, in a given direction, about 1 time in 20.
const clear_margin = 1.645

pub table Verdict | label: Str {
  too_early       | "Too early to tell"
  no_baseline     | "Too few rounds before it"
  uneven_draw     | "Too uneven a draw to tell"
  clearly_better  | "Clearly better"
  better          | "Better, but it could be luck"
  all_better      | "Better, but so were your other rounds"
  same            | "No real change"
  all_worse       | "Worse, but so were your other rounds"
  worse           | "Worse, but it could be luck"
  clearly_worse   | "Clearly worse"
}

pub data Comparison { before: Version, after: Version, verdict: Verdict }

// One version is only said to beat another if it has won a round, and the other has lost one.
spec fn Verdict.is_borne_out(self, before: [Debate], after: [Debate]) -> Bool {
  match self {
    :all_better | :better | :clearly_better =>
      after.any(it => it.is_win()) and before.any(it => not it.is_win())
    :all_worse | :worse | :clearly_worse =>
      after.any(it => not it.is_win()) and before.any(it => it.is_win())
    else => true
  }
}

// Compares a rewrite with the latest earlier version that has enough rounds, or else with the one
// just before it. It's none for the original.
pub fn compare(all: [Version], index: Size) -> Comparison? {
  claim if result is some(it) { it.verdict.is_borne_out(it.before.debates, it.after.debates) }

  (earlier, after) = (all[..index], all[index])
  before = earlier.last_where(version => version.debates.size >= min_rounds) else try earlier.last()
  verdict: Verdict = match judge(before.debates, after.debates) {
    :better | :clearly_better if did_others_keep_pace(before, after) => :all_better
    :worse | :clearly_worse if did_others_keep_pace(before, after) => :all_worse
    alone => alone
  }

  Comparison { before, after, verdict }
}

// The gain per round is kept as a fraction, so that exactly `min_gain`, or exactly half of another
// gain, isn't lost to rounding.
fn gain_per_round(before: [Debate], after: [Debate]) -> (Wins, Int) {
  (total_cost(before) * after.size - total_cost(after) * before.size, Int(before.size) * after.size)
}

// Whether the other rounds moved the same way as those that used the answer, at least half as far.
fn did_others_keep_pace(before: Version, after: Version) -> Bool {
  if before.other_rounds.size < min_rounds or after.other_rounds.size < min_rounds { return false }

  (gain, divisor) = gain_per_round(before.debates, after.debates)
  (other_gain, other_divisor) = gain_per_round(before.other_rounds, after.other_rounds)
  (own, others) = (i128(gain.units) * other_divisor, i128(other_gain.units) * divisor)
  if own > 0 { 2 * others >= own } else { 2 * others <= own }
}

fn judge(before: [Debate], after: [Debate]) -> Verdict {
  if after.size < min_rounds { return :too_early }
  if before.size < min_rounds { return :no_baseline }

  (gain, divisor) = gain_per_round(before, after)
  if gain.abs() < min_gain * divisor { return :same }

  // Only the draw can put a version ahead without a win, or behind without a loss.
  (ahead, behind) = if gain > 0 { (after, before) } else { (before, after) }
  if ahead.all(it => not it.is_win()) or behind.all(it => it.is_win()) { return :uneven_draw }

  standard_error = (variance_of_mean(before) + variance_of_mean(after)).sqrt()
  is_clear = F64(gain.abs()) / F64(divisor) >= clear_margin * standard_error
  match (gain > 0, is_clear) {
    (true, true) => :clearly_better
    (true, false) => :better
    (false, false) => :worse
    (false, true) => :clearly_worse
  }
}

fn total_cost(debates: [Debate]) -> Wins { debates.sum(debate => debate.cost()) }

fn variance_of_mean(debates: [Debate]) -> F64 {
  debates.sum(debate => F64(debate.chance) * F64(1 - debate.chance)) / F64(debates.size).pow(2.0)
}
