// What renaming a pair does to the ratings and records. `OpponentDraft.save` claims
// `is_renaming_of`.
import ../diary { Diary, renamed }
import ../elo { Level }
import ../names { saved_key }
import ../playbook { Answer, Argument }
import ../ranking { Standing }
import ../ratings { Levels, Rated, is_running, their_rating_after }
import ./lemmas
import ../round { Round }
import ../season { Debate, Season }
import ../versions

// They're the same debates in the same order, with the same ratings and chances.
spec fn differ_only_in_names(a: [Debate], b: [Debate]) -> Bool {
  a.size == b.size and every at in 0..a.size {
    round = Round { ..a[at].rated.round, opponent: b[at].rated.round.opponent }
    b[at] == Debate { ..a[at], rated: Rated { ..a[at].rated, round } }
  }
}

pub proof fn keeps_ratings(before: Diary, after: Diary, from: Text, to: Text) {
  require after.is_renaming_of(before, from, to) and not before.would_merge(from, to)

  spec was = Season(before.rounds, before.levels)
  spec now = Season(after.rounds, after.levels)
  claim was.rating == now.rating and was.strength == now.strength
  claim differ_only_in_names(was.debates, now.debates)

  same_order(before, after, was, now, from, to)
  lemmas.debates_are_logged(was, before)
  spec from_key = saved_key(from)
  spec to_key = saved_key(to)

  same_figures(before, after, was, now, from_key, to_key)
}

proof fn same_order(before: Diary, after: Diary, was: Season, now: Season, from: Text, to: Text) {
  require after.rounds == before.rounds.map(round => renamed(round, from, to))
  require was.is_of(before.rounds, before.levels) and now.is_of(after.rounds, after.levels)
  claim was.debates.size == now.debates.size and every at, debate in was.debates {
    now.debates[at].rated.round == renamed(debate.rated.round, from, to)
  }

  lemmas.debates_are_logged(was, before)
  lemmas.debates_are_logged(now, after)
  permutation_map(
    was.debates.map(debate => debate.rated.round),
    before.rounds.filter(round => round.outcome.is_debated),
    round => renamed(round, from, to),
  )
  same_debated(before.rounds, from, to)
  lemmas.same_order(
    after.rounds,
    after.rounds,
    was.debates.map(debate => debate.rated.round).map(round => renamed(round, from, to)),
    now.debates.map(debate => debate.rated.round),
  )
}

proof fn same_debated(rounds: [Round], from: Text, to: Text) {
  claim identical(
    rounds.filter(round => round.outcome.is_debated).map(round => renamed(round, from, to)),
    rounds.map(round => renamed(round, from, to)).filter(round => round.outcome.is_debated),
  )

  if rounds.size > 0 { same_debated(rounds[..rounds.size - 1], from, to) }
}

// From here to `same_ratings`, `from` and `to` are the names' keys.
proof fn same_figures(before: Diary, after: Diary, was: Season, now: Season, from: Text, to: Text) {
  require was.is_of(before.rounds, before.levels) and now.is_of(after.rounds, after.levels)
  require is_level_moved(before.levels, after.levels, from, to)
  require was.debates.size == now.debates.size and every at, debate in was.debates {
    is_key_moved(debate.rated.round, now.debates[at].rated.round, from, to)
  }

  claim was.rating == now.rating and was.strength == now.strength
  claim differ_only_in_names(was.debates, now.debates)

  spec a = was.debates.map(debate => debate.rated)
  spec b = now.debates.map(debate => debate.rated)
  same_ratings(a, b, before.levels, after.levels, from, to)
}

spec fn is_key_moved(was: Round, now: Round, from: Text, to: Text) -> Bool {
  key = saved_key(was.opponent)
  now == Round { ..was, opponent: now.opponent }
    and (key == from or key != to)
    and saved_key(now.opponent) == if key == from { to } else { key }
}

spec fn is_level_moved(was: Levels, now: Levels, from: Text, to: Text) -> Bool {
  now.ours == was.ours
    and (now.opponents.get(to) else Level.average) == (was.opponents.get(from) else Level.average)
    and every key: Text {
      if key != from and key != to { now.opponents.get(key) == was.opponents.get(key) }
    }
}

proof fn same_ratings(a: [Rated], b: [Rated], was: Levels, now: Levels, from: Text, to: Text) {
  require is_running(a, was) and is_running(b, now) and a.size == b.size
  require every at, rated in a { is_key_moved(rated.round, b[at].round, from, to) }
  require is_level_moved(was, now, from, to)
  claim every at in 0..a.size { lemmas.is_same_rating(a[at], b[at]) }
  claim their_rating_after(a, from, was) == their_rating_after(b, to, now)
  claim every key: Text {
    if key != from and key != to {
      their_rating_after(a, key, was) == their_rating_after(b, key, now)
    }
  }

  claim a.sum(rated => rated.ours.units) == b.sum(rated => rated.ours.units)

  if a.size > 0 {
    same_ratings(a[..a.size - 1], b[..b.size - 1], was, now, from, to)
  }
}

pub proof fn keeps_argument_record(
  before: Diary,
  after: Diary,
  from: Text,
  to: Text,
  argument: Argument,
) {
  require after.is_renaming_of(before, from, to) and not before.would_merge(from, to)

  spec was = Season(before.rounds, before.levels)
  spec now = Season(after.rounds, after.levels)
  claim differ_only_in_names(Standing.of(argument, was).debates, Standing.of(argument, now).debates)
  claim Standing.of(argument, was).record == Standing.of(argument, now).record

  keeps_ratings(before, after, from, to)
  same_picks(was.debates, now.debates, debate => debate.rated.round.argument_ids.has(argument.id))
}

pub proof fn keeps_version_record(
  before: Diary,
  after: Diary,
  from: Text,
  to: Text,
  answer: Answer,
  version: Size,
) {
  require after.is_renaming_of(before, from, to) and not before.would_merge(from, to)
  require version <= answer.wording.latest()

  spec was = Season(before.rounds, before.levels)
  spec now = Season(after.rounds, after.levels)
  claim differ_only_in_names(
    versions.of_answer(answer, was)[version].debates,
    versions.of_answer(answer, now)[version].debates,
  )

  keeps_ratings(before, after, from, to)
  same_picks(was.debates, now.debates, debate => versions.is_credited(debate, answer, version))
}

proof fn same_picks(a: [Debate], b: [Debate], is_in: fn(Debate) -> Bool) {
  require differ_only_in_names(a, b) and every at in 0..a.size { is_in(a[at]) == is_in(b[at]) }
  claim differ_only_in_names(a.filter(is_in), b.filter(is_in))

  if a.size > 0 { same_picks(a[..a.size - 1], b[..b.size - 1], is_in) }
}

// Two diaries that differ only in their byes and forfeits start a merged pair from the same level.
pub proof fn forfeits_have_no_say(a: Diary, b: Diary, from: Text, to: Text) {
  require identical(a.levels, b.levels)
  require identical(
    a.rounds.filter(round => round.outcome.is_debated),
    b.rounds.filter(round => round.outcome.is_debated),
  )
  claim a.level_once_renamed(from, to) == b.level_once_renamed(from, to)
}
