// What renaming a pair does to the ratings and records. `OpponentDraft.save` claims
// `is_renaming_of`.
import ../diary { Diary, renamed }
import ../names { saved_key }
import ../playbook { Answer, Argument }
import ../ranking { Standing }
import ../ratings { Rated }
import ../round { Round }
import ../season { Debate, Season }
import ../versions
import ./lemmas { is_key_moved, is_level_moved }

// In order, they're the same in everything but their opponents' names.
spec fn differ_only_in_names(a: [Debate], b: [Debate]) -> Bool {
  a.size == b.size and every at in 0..a.size { differs_only_in_name(a[at], b[at]) }
}

spec fn differs_only_in_name(a: Debate, b: Debate) -> Bool {
  round = Round { ..a.rated.round, opponent: b.rated.round.opponent }
  b == Debate { ..a, rated: Rated { ..a.rated, round } }
}

pub proof fn keeps_ratings(before: Diary, after: Diary, from: Text, to: Text) {
  require after.is_renaming_of(before, from, to) and not before.would_merge(from, to)

  spec was = Season(before.rounds, before.levels)
  spec now = Season(after.rounds, after.levels)
  claim was.rating == now.rating and was.strength == now.strength
  claim differ_only_in_names(was.debates, now.debates)

  renamed_in_order(before, after, was, now, from, to)
  lemmas.debates_are_logged(was, before)
  spec from_key = saved_key(from)
  spec to_key = saved_key(to)

  moved_key_gives_same_figures(before, after, was, now, from_key, to_key)
}

proof fn renamed_in_order(
  before: Diary,
  after: Diary,
  was: Season,
  now: Season,
  from: Text,
  to: Text,
) {
  require after.rounds == before.rounds.map(round => renamed(round, from, to))
  require was.is_of(before.rounds, before.levels) and now.is_of(after.rounds, after.levels)
  claim was.debates.size == now.debates.size and every at, debate in was.debates {
    now.debates[at].rated.round == renamed(debate.rated.round, from, to)
  }

  lemmas.debates_are_logged(was, before)
  lemmas.debates_are_logged(now, after)
  permutation_map(
    was.debates.map(debate => debate.rated.round),
    before.rounds.filter(round => round.outcome.is_debated),
    round => renamed(round, from, to),
  )
  renames_the_debated(before.rounds, from, to)
  lemmas.same_order(
    after.rounds,
    after.rounds,
    was.debates.map(debate => debate.rated.round).map(round => renamed(round, from, to)),
    now.debates.map(debate => debate.rated.round),
  )
}

proof fn renames_the_debated(rounds: [Round], from: Text, to: Text) {
  claim identical(
    rounds.filter(round => round.outcome.is_debated).map(round => renamed(round, from, to)),
    rounds.map(round => renamed(round, from, to)).filter(round => round.outcome.is_debated),
  )

  if rounds.size > 0 { renames_the_debated(rounds[..rounds.size - 1], from, to) }
}

// Here `from` and `to` are the names' keys.
proof fn moved_key_gives_same_figures(
  before: Diary,
  after: Diary,
  was: Season,
  now: Season,
  from: Text,
  to: Text,
) {
  require was.is_of(before.rounds, before.levels) and now.is_of(after.rounds, after.levels)
  require is_level_moved(before.levels, after.levels, from, to)
  require was.debates.size == now.debates.size and every at, debate in was.debates {
    (round, renamed_round) = (debate.rated.round, now.debates[at].rated.round)
    renamed_round == Round { ..round, opponent: renamed_round.opponent }
      and is_key_moved(round, renamed_round, from, to)
  }

  claim was.rating == now.rating and was.strength == now.strength
  claim differ_only_in_names(was.debates, now.debates)

  spec a = was.debates.map(debate => debate.rated)
  spec b = now.debates.map(debate => debate.rated)
  lemmas.same_ratings(a, b, before.levels, after.levels, from, to)
}

pub proof fn keeps_argument_record(
  before: Diary,
  after: Diary,
  from: Text,
  to: Text,
  argument: Argument,
) {
  require after.is_renaming_of(before, from, to) and not before.would_merge(from, to)

  spec was = Season(before.rounds, before.levels)
  spec now = Season(after.rounds, after.levels)
  claim differ_only_in_names(Standing.of(argument, was).debates, Standing.of(argument, now).debates)
  claim Standing.of(argument, was).record == Standing.of(argument, now).record

  keeps_ratings(before, after, from, to)
  lemmas.same_picks(
    was.debates,
    now.debates,
    debate => debate.rated.round.argument_ids.has(argument.id),
    debate => debate.rated.round.argument_ids.has(argument.id),
    (a, b) => differs_only_in_name(a, b),
  )
  lemmas.same_totals(Standing.of(argument, was).debates, Standing.of(argument, now).debates)
}

pub proof fn keeps_version_record(
  before: Diary,
  after: Diary,
  from: Text,
  to: Text,
  answer: Answer,
  version: Size,
) {
  require after.is_renaming_of(before, from, to) and not before.would_merge(from, to)
  require version <= answer.wording.latest()

  spec was = Season(before.rounds, before.levels)
  spec now = Season(after.rounds, after.levels)
  claim differ_only_in_names(
    versions.of_answer(answer, was)[version].debates,
    versions.of_answer(answer, now)[version].debates,
  )

  keeps_ratings(before, after, from, to)
  lemmas.same_picks(
    was.debates,
    now.debates,
    debate => versions.is_credited(debate, answer, version),
    debate => versions.is_credited(debate, answer, version),
    (a, b) => differs_only_in_name(a, b),
  )
}

// Two diaries that differ only in their byes and forfeits start a merged pair from the same level.
pub proof fn forfeits_have_no_say(a: Diary, b: Diary, from: Text, to: Text) {
  require identical(a.levels, b.levels)
  require identical(
    a.rounds.filter(round => round.outcome.is_debated),
    b.rounds.filter(round => round.outcome.is_debated),
  )
  claim a.level_once_renamed(from, to) == b.level_once_renamed(from, to)
}
