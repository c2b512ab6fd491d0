// What the proofs in this folder share. A change may leave each round's result alone, and these
// lemmas show that the ratings, chances and records are then as they were.
import ../diary { Diary }
import ../elo { Level, Wins }
import ../names { is_same_saved_name, saved_key }
import ../playbook { Answer }
import ../ratings { Levels, Rated, is_running, their_rating_after }
import ../record { Record }
import ../round { Round }
import ../season { Debate, Season }
import ../versions

pub spec fn is_same_result(a: Round, b: Round) -> Bool {
  a.id == b.id
    and a.day == b.day
    and a.stage == b.stage
    and a.outcome == b.outcome
    and if a.outcome.is_debated {
      a.opponent == b.opponent or is_same_saved_name(a.opponent, b.opponent)
    }
}

pub spec fn have_same_results(a: [Round], b: [Round]) -> Bool {
  a.size == b.size and every at in 0..a.size { is_same_result(a[at], b[at]) }
}

pub spec fn is_same_rating(a: Rated, b: Rated) -> Bool {
  a.ours == b.ours and a.theirs == b.theirs and a.change == b.change
}

// In order, they have the same opponents, results, ratings and chances. The arguments and answers
// that they name may differ.
pub spec fn are_same_debates(a: [Debate], b: [Debate]) -> Bool {
  a.size == b.size and every at in 0..a.size { is_same_debate(a[at], b[at]) }
}

spec fn is_same_debate(a: Debate, b: Debate) -> Bool {
  is_same_result(a.rated.round, b.rated.round)
    and is_same_rating(a.rated, b.rated)
    and a.chance == b.chance
}

pub spec fn have_same_figures(a: Season, b: Season) -> Bool {
  a.rating == b.rating and a.strength == b.strength and are_same_debates(a.debates, b.debates)
}

pub proof fn same_results_give_same_figures(before: Diary, after: Diary, was: Season, now: Season) {
  require have_same_results(before.rounds, after.rounds) and identical(before.levels, after.levels)
  require was.is_of(before.rounds, before.levels) and now.is_of(after.rounds, after.levels)
  claim have_same_figures(was, now)

  same_order(
    before.rounds,
    after.rounds,
    was.debates.map(debate => debate.rated.round),
    now.debates.map(debate => debate.rated.round),
  )

  // No pair's key moves.
  same_ratings(
    was.debates.map(debate => debate.rated),
    now.debates.map(debate => debate.rated),
    before.levels,
    before.levels,
    "",
    "",
  )
}

// A record is the same too, if `was_in` and `is_in` pick the same rounds for it.
pub proof fn same_rounds_give_same_record(
  before: Diary,
  after: Diary,
  was: Season,
  now: Season,
  was_in: fn(Round) -> Bool,
  is_in: fn(Round) -> Bool,
) {
  require have_same_results(before.rounds, after.rounds) and have_same_figures(was, now)
  require was.is_of(before.rounds, before.levels) and now.is_of(after.rounds, after.levels)
  require every at, round in before.rounds {
    if round.outcome.is_debated { was_in(round) == is_in(after.rounds[at]) }
  }

  claim are_same_debates(
    was.debates.filter(debate => was_in(debate.rated.round)),
    now.debates.filter(debate => is_in(debate.rated.round)),
  )

  debates_are_logged(was, before)
  debates_are_logged(now, after)
  same_picks(
    was.debates,
    now.debates,
    debate => was_in(debate.rated.round),
    debate => is_in(debate.rated.round),
    (a, b) => is_same_debate(a, b),
  )
}

pub proof fn same_version_record(
  before: Diary,
  after: Diary,
  was: Season,
  now: Season,
  answer: Answer,
  version: Size,
) {
  require have_same_results(before.rounds, after.rounds) and have_same_figures(was, now)
  require was.is_of(before.rounds, before.levels) and now.is_of(after.rounds, after.levels)
  require every at, round in before.rounds {
    if round.outcome.is_debated {
      round.answer_ids.has(answer.id) == after.rounds[at].answer_ids.has(answer.id)
    }
  }

  claim are_same_debates(
    was.debates.filter(debate => versions.is_credited(debate, answer, version)),
    now.debates.filter(debate => versions.is_credited(debate, answer, version)),
  )

  same_rounds_give_same_record(
    before,
    after,
    was,
    now,
    it => it.answer_ids.has(answer.id) and answer.wording.is_in_use(version, it.day),
    it => it.answer_ids.has(answer.id) and answer.wording.is_in_use(version, it.day),
  )
}

pub proof fn same_totals(a: [Debate], b: [Debate]) {
  require a.size == b.size and every at in 0..a.size {
    a[at].rated.round.outcome == b[at].rated.round.outcome and a[at].chance == b[at].chance
  }

  claim a.count(debate => debate.rated.round.outcome == :won)
    == b.count(debate => debate.rated.round.outcome == :won)
  claim a.sum(debate => Wins(debate.chance)) == b.sum(debate => Wins(debate.chance))
}

pub proof fn debates_are_logged(season: Season, diary: Diary) {
  require season.is_of(diary.rounds, diary.levels)
  claim every debate in season.debates { diary.rounds.has(debate.rated.round) }
}

// If two lists match item by item, so do the items that are picked from the same places in each.
pub proof fn same_picks(
  a: [Debate],
  b: [Debate],
  in_a: fn(Debate) -> Bool,
  in_b: fn(Debate) -> Bool,
  is_match: fn(Debate, Debate) -> Bool,
) {
  require a.size == b.size
    and every at in 0..a.size { is_match(a[at], b[at]) and in_a(a[at]) == in_b(b[at]) }

  spec from_a = a.filter(in_a)
  spec from_b = b.filter(in_b)
  claim from_a.size == from_b.size
    and every at in 0..from_a.size { is_match(from_a[at], from_b[at]) }

  if a.size > 0 {
    same_picks(a[..a.size - 1], b[..b.size - 1], in_a, in_b, is_match)
  }
}

pub proof fn same_order(a: [Round], b: [Round], a_in_order: [Round], b_in_order: [Round]) {
  require have_same_results(a, b)
  require every later in 0..a.size {
    every earlier in 0..later { a[earlier].id != a[later].id }
  }

  require season.are_debates_in_order(a_in_order, a) and season.are_debates_in_order(b_in_order, b)
  claim have_same_results(a_in_order, b_in_order)

  permutation_distinct(a_in_order, a.filter(round => round.outcome.is_debated), round => round.id)
  prove a_in_order.all_distinct(round => round.id)
  prove b_in_order.all_distinct(round => round.id)

  // Each result in the first list is in the second, and the next step is the converse.
  prove every round in a_in_order {
    any other in b_in_order { is_same_result(round, other) }
  }

  // So both lists have the same results, and with no ties there's only one way to sort those.
  prove every other in b_in_order {
    any round in a_in_order { is_same_result(round, other) }
  }

  lined_up(a_in_order, b_in_order)
}

proof fn lined_up(a: [Round], b: [Round]) {
  require every later in 0..a.size {
    every earlier in 0..later { a[earlier].is_before(a[later]) }
  }

  require every later in 0..b.size {
    every earlier in 0..later { b[earlier].is_before(b[later]) }
  }

  require every round in a {
    any other in b { is_same_result(round, other) }
  }

  require every other in b {
    any round in a { is_same_result(round, other) }
  }

  claim have_same_results(a, b)

  if a.size > 0 and b.size > 0 { lined_up(a[..a.size - 1], b[..b.size - 1]) }
}

// Ratings know a pair by its `saved_key`. From here on, one pair's key may have moved from `from`
// to `to`, which no other pair had. If those are the same, every pair keeps its key.
pub spec fn is_key_moved(was: Round, now: Round, from: Text, to: Text) -> Bool {
  key = saved_key(was.opponent)
  (key == from or key != to) and saved_key(now.opponent) == if key == from { to } else { key }
}

pub spec fn is_level_moved(was: Levels, now: Levels, from: Text, to: Text) -> Bool {
  now.ours == was.ours
    and (now.opponents.get(to) else Level.average) == (was.opponents.get(from) else Level.average)
    and every key: Text {
      if key != from and key != to { now.opponents.get(key) == was.opponents.get(key) }
    }
}

pub proof fn same_ratings(a: [Rated], b: [Rated], was: Levels, now: Levels, from: Text, to: Text) {
  require is_running(a, was) and is_running(b, now) and a.size == b.size
  require every at, rated in a {
    rated.round.outcome == b[at].round.outcome and is_key_moved(rated.round, b[at].round, from, to)
  }

  require is_level_moved(was, now, from, to)
  claim every at in 0..a.size { is_same_rating(a[at], b[at]) }
  claim their_rating_after(a, from, was) == their_rating_after(b, to, now)
  claim every key: Text {
    if key != from and key != to {
      their_rating_after(a, key, was) == their_rating_after(b, key, now)
    }
  }

  claim a.sum(rated => rated.ours.units) == b.sum(rated => rated.ours.units)

  if a.size > 0 {
    same_ratings(a[..a.size - 1], b[..b.size - 1], was, now, from, to)
  }
}
