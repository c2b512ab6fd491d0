// Elo ratings. Everything is in whole points and whole percents, so the figures on the page add up
// exactly, and a debater can check them by hand.

// The most that one round can move a rating.
pub const max_change = 32

// A chance of winning, in percent. No round is ever treated as certain.
pub type Chance = Int where 1 <= it <= 99

// A first impression of a pair, which gives the rating that they start from.
pub table Level | label: Str   | rating: Int {
  novice        | "Novice"     | 1200
  developing    | "Developing" | 1350
  average       | "Average"    | 1500
  strong        | "Strong"     | 1650
  elite         | "Elite"      | 1800
}

// The leads at which Elo's curve, 1 / (1 + 10^(-lead / 400)), first rounds to 51%, 52% and so on.
const percent_steps: List<Int> = [
  4, 11, 18, 25, 32, 39, 46, 53, 60, 67, 75, 82, 89, 97, 104, 112, 120, 127, 135, 144, 152, 160,
  169, 178, 187, 196, 206, 215, 225, 236, 247, 258, 270, 282, 295, 309, 323, 339, 355, 373, 392,
  413, 437, 464, 495, 531, 577, 637, 727,
]

fn steps_reached(lead: Int) -> Int { percent_steps.count(step => step <= lead) }

pub fn chance(ours: Int, theirs: Int) -> Chance {
  if ours >= theirs { 50 + steps_reached(ours - theirs) } else { 50 - steps_reached(theirs - ours) }
}

pub proof fn stronger_is_no_easier(ours: Int, weaker: Int, stronger: Int) {
  require weaker <= stronger
  claim chance(ours, stronger) <= chance(ours, weaker)
}

// The points that we gain from a round, which the opponent loses. It's negative for a loss.
pub fn change(expected: Chance, is_win: Bool) -> Int {
  claim if is_win { 0 <= result <= max_change } else { -max_change <= result <= 0 }

  // It's Elo's 32 times the score less what was expected, to the nearest point.
  spec score = if is_win { 100 } else { 0 }
  claim -50 <= 100 * result - 32 * (score - expected) <= 50

  surprise = if is_win { 100 - expected } else { expected }
  points = (max_change * surprise + 50) / 100
  if is_win { points } else { -points }
}
