// Elo ratings. Ratings and chances are kept to a millionth, and only rounded to be shown. A coarser
// chance would jump in every round at once as our average moved, and so would the totals.

pub type Points = Decimal(6)
pub type Wins = Decimal(6)

// The most that one round can move a rating.
pub const max_change = 32

// A chance of winning is the share of a win to expect. No round is ever treated as certain.
pub type Chance = Wins where 0.01 <= it <= 0.99

pub fn Points.whole(self) -> Int { @to_int(:half_up) }

// For a chance, this is its percent.
pub fn Wins.hundredths(self) -> Int { (self * 100).to_int(:half_up) }

// A first impression of a pair, which gives the rating that they start from.
pub table Level | label: Str   | rating: Int {
  novice        | "Novice"     | 1200
  developing    | "Developing" | 1350
  average       | "Average"    | 1500
  strong        | "Strong"     | 1650
  elite         | "Elite"      | 1800
}

// By this lead, the chance has passed 99%.
const max_lead = 800

type Rising = List<Wins>
  where it.size == max_lead + 1 and every later in 0..it.size {
    it[later] >= 0.5 and every earlier in 0..later { it[earlier] <= it[later] }
  }

// Elo's curve at each whole point of lead. It's a table so that it can be proved never to fall.
const curve: Rising = List.filled_by(max_lead + 1, lead => {
  Wins.from_float(1.0 / (1.0 + 10.0.pow(F64(-lead) / 400.0)), :half_up) else panic("it's under 1")
})

// Between whole points, it follows a straight line.
fn favorites_chance(lead: Points) -> Chance {
  require lead >= 0
  claim result >= 0.5

  if lead >= max_lead { return 0.99 }
  (at, millionths) = (lead.units / 1_000_000, lead.units % 1_000_000)
  min(curve[at] + share(curve[at + 1] - curve[at], millionths), 0.99)
}

fn share(rise: Wins, millionths: Int) -> Wins {
  require rise >= 0 and 0 <= millionths < 1_000_000
  claim 0 <= result <= rise

  Wins.units(rise.units * millionths / 1_000_000)
}

proof fn more_lead_is_no_worse(less: Points, more: Points) {
  require 0 <= less <= more
  claim favorites_chance(less) <= favorites_chance(more)

  // The hard case is when both are between the same two whole points.
  at = less.units / 1_000_000
  if more < max_lead and more.units / 1_000_000 == at {
    rise = curve[at + 1] - curve[at]
    prove share(rise, less.units % 1_000_000) <= share(rise, more.units % 1_000_000)
  }
}

pub fn chance(ours: Points, theirs: Points) -> Chance {
  if ours >= theirs { favorites_chance(ours - theirs) } else { 1 - favorites_chance(theirs - ours) }
}

pub proof fn stronger_is_no_easier(ours: Points, weaker: Points, stronger: Points) {
  require weaker <= stronger
  claim chance(ours, stronger) <= chance(ours, weaker)

  if ours >= stronger and ours - weaker < max_lead {
    more_lead_is_no_worse(ours - stronger, ours - weaker)
  }

  if ours < weaker and stronger - ours < max_lead {
    more_lead_is_no_worse(weaker - ours, stronger - ours)
  }
}

// The points that we gain from a round, which the opponent loses. It's negative for a loss.
pub fn change(expected: Chance, is_win: Bool) -> Points {
  claim if is_win { 0 <= result <= max_change } else { -max_change <= result <= 0 }

  // It's exactly Elo's 32 times the score less what was expected.
  claim result.units == 32 * ((if is_win { 1_000_000 } else { 0 }) - expected.units)

  score: Wins = if is_win { 1 } else { 0 }
  Points.units((score - expected).units * max_change)
}
