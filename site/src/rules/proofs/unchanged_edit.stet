// Opening a round to edit it, and saving it unchanged, leaves every rating and record as it was.
import time { Date }
import unicode
import ../diary { Diary }
import ../met { Met }
import ../playbook { Answer, Argument }
import ../ranking { Standing }
import ../round { Round }
import ../round_draft { RoundDraft }
import ../season { Season }
import ../versions
import ./lemmas { are_same_debates, have_same_figures, have_same_results }

pub proof fn keeps_ratings(before: Diary, round: Round, today: Date, after: Diary) {
  require before.rounds.has(round)
    and resaved(before, round, today) returns saved
    and identical(saved, after)

  spec was = Season(before.rounds, before.levels)
  spec now = Season(after.rounds, after.levels)
  claim have_same_figures(was, now)

  lemmas.same_results_give_same_figures(before, after, was, now)
}

pub proof fn keeps_argument_record(
  before: Diary,
  round: Round,
  today: Date,
  after: Diary,
  argument: Argument,
) {
  require before.rounds.has(round)
    and resaved(before, round, today) returns saved
    and identical(saved, after)
  require before.arguments.has(argument)

  spec was = Season(before.rounds, before.levels)
  spec now = Season(after.rounds, after.levels)
  claim are_same_debates(Standing.of(argument, was).debates, Standing.of(argument, now).debates)
  claim Standing.of(argument, was).record == Standing.of(argument, now).record

  keeps_ratings(before, round, today, after)
  lemmas.same_rounds_give_same_record(
    before,
    after,
    was,
    now,
    it => it.argument_ids.has(argument.id),
    it => it.argument_ids.has(argument.id),
  )
  lemmas.same_totals(Standing.of(argument, was).debates, Standing.of(argument, now).debates)
}

// A round loses an answer that it names without its argument, since the form has no box for that.
pub proof fn keeps_version_record(
  before: Diary,
  round: Round,
  today: Date,
  after: Diary,
  answer: Answer,
  version: Size,
) {
  require before.rounds.has(round)
    and resaved(before, round, today) returns saved
    and identical(saved, after)
  require before.answers.has(answer) and version <= answer.wording.latest()
  require if round.answer_ids.has(answer.id) { shows_answer(before, round, answer) }

  spec was = Season(before.rounds, before.levels)
  spec now = Season(after.rounds, after.levels)
  claim are_same_debates(
    versions.of_answer(answer, was)[version].debates,
    versions.of_answer(answer, now)[version].debates,
  )

  keeps_ratings(before, round, today, after)
  lemmas.same_version_record(before, after, was, now, answer, version)
}

// The log and the round's form show an answer under its argument, so the round has to name both.
spec fn shows_answer(diary: Diary, round: Round, answer: Answer) -> Bool {
  round.answer_ids.has(answer.id)
    and round.argument_ids.has(answer.argument_id)
    and any argument in diary.arguments { argument.id == answer.argument_id }
}

// This is what Edit and then Save do.
fn resaved(diary: Diary, round: Round, today: Date) -> Diary {
  require diary.rounds.has(round)
  claim succeeds
    == (round.day <= today
      and not (round.outcome.is_debated and unicode.trim(round.opponent).is_empty()))
  claim if succeeds { identical(result.levels, diary.levels) }
  claim if succeeds {
    result.arguments == diary.arguments and result.answers == diary.answers
  }

  claim if succeeds { have_same_results(diary.rounds, result.rounds) }
  claim if succeeds {
    every at, was in diary.rounds {
      result.rounds[at] == was
        or (was == round
          and if round.outcome.is_debated { names_the_same(round, result.rounds[at], diary) })
    }
  }

  // What no record depends on is kept too.
  claim if succeeds {
    result.round(round.id) is some(now)
      and now.tournament == unicode.trim(round.tournament)
      and now.notes == unicode.trim(round.notes)
      and (if round.outcome != :bye { now.opponent == unicode.trim(round.opponent) })
      and if round.outcome.is_debated { now.side == round.side }
  }

  var after = copy diary
  draft = RoundDraft.editing(round, diary)
  saved = draft.save(edit after, today)
  prove if round.outcome.is_debated {
    after.arguments == diary.arguments
      and after.answers == diary.answers
      and names_the_same(round, saved, diary)
  } by {
    registers_the_same(draft.met, round, saved, diary, after)
  }

  after
}

// The ids may be reordered, and those of deleted things are dropped.
spec fn names_the_same(was: Round, now: Round, diary: Diary) -> Bool {
  (every argument in diary.arguments {
    now.argument_ids.has(argument.id) == was.argument_ids.has(argument.id)
  })
    and every answer in diary.answers {
      now.answer_ids.has(answer.id) == shows_answer(diary, was, answer)
    }
}

proof fn registers_the_same(all_met: [Met], was: Round, now: Round, before: Diary, after: Diary) {
  require met.is_as_logged(all_met, was, before)
  require met.are_arguments_of(all_met, now.argument_ids, after.arguments)
  require met.has_ticked_answers(all_met, now.argument_ids, now.answer_ids, before.answers)
  require met.has_no_other_answers(all_met, now.argument_ids, now.answer_ids, after.answers)
  require met.only_adds(before, after, now.argument_ids, now.answer_ids)
  claim after.arguments == before.arguments and after.answers == before.answers
  claim names_the_same(was, now, before)
}
