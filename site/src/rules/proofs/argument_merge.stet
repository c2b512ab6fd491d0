// What a merge does to the ratings and records. `Diary.rename_argument` claims `is_merge_of`.
import ../diary { Diary }
import ../playbook { Answer, Argument }
import ../ranking { Standing }
import ../round { Round }
import ../season { Season }
import ../versions
import ./lemmas { are_same_debates, have_same_figures }

pub proof fn keeps_ratings(before: Diary, after: Diary, from: Int, into: Int) {
  require after.is_merge_of(before, from, into)

  spec was = Season(before.rounds, before.levels)
  spec now = Season(after.rounds, after.levels)
  claim have_same_figures(was, now)

  lemmas.same_results_give_same_figures(before, after, was, now)
}

// The argument that's kept has each debate in which either was met, once, even if both were. Every
// other argument has the debates that it had.
pub proof fn counts_each_round_once(
  before: Diary,
  after: Diary,
  from: Int,
  into: Int,
  argument: Argument,
) {
  require after.is_merge_of(before, from, into) and after.arguments.has(argument)

  spec was = Season(before.rounds, before.levels)
  spec now = Season(after.rounds, after.levels)
  claim are_same_debates(
    was.debates.filter(debate => is_due(debate.rated.round, argument, from, into)),
    Standing.of(argument, now).debates,
  )

  keeps_ratings(before, after, from, into)
  prove every at, round in before.rounds {
    is_due(round, argument, from, into) == after.rounds[at].argument_ids.has(argument.id)
  } by {
    has_once_replaced(round.argument_ids, after.rounds[at].argument_ids, from, into, argument.id)
  }

  lemmas.same_rounds_give_same_record(
    before,
    after,
    was,
    now,
    round => is_due(round, argument, from, into),
    round => round.argument_ids.has(argument.id),
  )
}

spec fn is_due(round: Round, argument: Argument, from: Int, into: Int) -> Bool {
  round.argument_ids.has(argument.id) or (argument.id == into and round.argument_ids.has(from))
}

proof fn has_once_replaced(was: [Int], now: [Int], from: Int, into: Int, sought: Int) {
  require sought != from and now == was.map(id => if id == from { into } else { id })
  claim now.has(sought) == (was.has(sought) or (sought == into and was.has(from)))
}

// Each answer keeps its versions, and each version its debates.
pub proof fn keeps_version_record(
  before: Diary,
  after: Diary,
  from: Int,
  into: Int,
  at: Size,
  version: Size,
) {
  require after.is_merge_of(before, from, into)
  require at < before.answers.size and version <= before.answers[at].wording.latest()

  spec was = Season(before.rounds, before.levels)
  spec now = Season(after.rounds, after.levels)
  claim after.answers[at].wording == before.answers[at].wording
  claim are_same_debates(
    versions.of_answer(before.answers[at], was)[version].debates,
    versions.of_answer(after.answers[at], now)[version].debates,
  )

  keeps_ratings(before, after, from, into)
  lemmas.same_version_record(before, after, was, now, before.answers[at], version)
}
