// A round as it's being filled in, and how it gets into the diary.
import time { Date }
import unicode
import ./diary { Diary }
import ./elo { Level }
import ./met {
  Met, answers_among, are_arguments_of, has_no_other_answers, has_ticked_answers, has_typed_answers,
  is_as_logged, only_adds, register,
}
import ./names { is_same_saved_name, saved_key }
import ./round { Outcome, Round, Side, Stage }
import ./season { Season }

// `original` is the round that's being edited, as it was when the draft began.
pub data RoundDraft {
  original: Round? = none,
  day: Date?,
  tournament: Text = "",
  stage: Stage = :round_1,
  opponent: Text = "",
  first_impression: Level? = none,
  side: Side? = none,
  outcome: Outcome? = none,
  met: List<Met> = [],
  notes: Text = "",
}

pub type Problem = no_day | future_day | no_outcome | no_opponent | no_side | stale_argument | stale

// Carries on from the day's last round, if there is one.
pub fn RoundDraft.next(diary: Diary, day: Date) -> RoundDraft {
  that_day = diary.rounds.filter(round => round.day == day)
  last = that_day.max_by(round => round.order()) else return RoundDraft { day }
  stage = Stage.all.get(Int(last.stage) + 1) else :round_1
  RoundDraft { day, tournament: last.tournament, stage }
}

pub fn RoundDraft.editing(round: Round, diary: Diary) -> RoundDraft {
  claim is_as_logged(result.met, round, diary)

  arguments = diary.arguments.filter(argument => round.argument_ids.has(argument.id))
  RoundDraft {
    original: round,
    day: round.day,
    tournament: round.tournament,
    stage: round.stage,
    opponent: round.opponent,
    side: if round.outcome.is_debated { round.side } else { none },
    outcome: round.outcome,
    met: arguments.map(argument => Met {
      row: argument.id,
      title: argument.title,
      argument_id: argument.id,
      answer_ids: answers_among(round.answer_ids, argument.id, diary),
    }),
    notes: round.notes,
  }
}

// The name that the round is saved with.
fn RoundDraft.opponent_in(self, diary: Diary) -> Text {
  diary.opponent_named(@opponent, round => round.id == @original?.id)
}

// A first impression is only asked for, and only saved, while this is true.
pub fn RoundDraft.is_first_meeting(self, diary: Diary) -> Bool {
  // This runs as each letter is typed, and `is_against` would redo this key for every round.
  key = saved_key(@opponent_in(diary))
  not diary.rounds.any(round => {
    round.id != @original?.id and round.outcome.is_debated and saved_key(round.opponent) == key
  })
}

// Until a level is chosen, the opponent keeps the one they have, even if their name is corrected.
pub fn RoundDraft.level(self, diary: Diary) -> Level {
  @first_impression else diary.levels.of_opponent(@original?.opponent else @opponent_in(diary))
}

spec fn RoundDraft.can_be_saved(self, diary: Diary, today: Date) -> Bool {
  (@day is some(day) and day <= today)
    and @outcome is not none
    and (if @original is some(original) { diary.rounds.has(original) })
    and if @outcome == :won or @outcome == :lost {
      not unicode.trim(@opponent).is_empty()
        and @side is not none
        and every met in @met { not met.is_stale(diary) }
    }
}

pub fn RoundDraft.save(self, edit diary: Diary, today: Date) -> Round {
  spec meant = @opponent_in(old diary)
  claim succeeds == @can_be_saved(old diary, today)
  claim if fails { identical(diary, old diary) } else { diary.rounds.has(result) }
  claim if succeeds { @day == result.day and @outcome == result.outcome }
  claim if succeeds {
    result.opponent == (if result.outcome == :bye { "" } else { meant })
      and result.stage == @stage
      and result.tournament == unicode.trim(@tournament)
      and result.notes == unicode.trim(@notes)
  }

  // A debate has the side, the arguments and the answers that were entered, and no others.
  claim if succeeds and result.outcome.is_debated {
    @side == result.side
      and are_arguments_of(@met, result.argument_ids, diary.arguments)
      and has_ticked_answers(@met, result.argument_ids, result.answer_ids, old diary.answers)
      and has_typed_answers(@met, result.argument_ids, result.answer_ids, diary.answers)
      and has_no_other_answers(@met, result.argument_ids, result.answer_ids, diary.answers)
      and only_adds(old diary, diary, result.argument_ids, result.answer_ids)
  }

  // A new round is added, an edited one is replaced, and every other is as it was.
  claim if succeeds {
    match @original {
      none => diary.rounds == old diary.rounds + [result]
      some(original) => result.id == original.id
        and diary.rounds
          == (old diary.rounds).map(round => if round == original { result } else { round })
    }
  }

  claim diary.topics == old diary.topics
  claim diary.has_no_new_lookalikes(old diary)

  // No starting level changes but the opponent's, at a first meeting, to the one that the form
  // shows.
  claim diary.levels.ours == old diary.levels.ours
  claim if @level(old diary) == (old diary).levels.of_opponent(meant) {
    identical(diary.levels, old diary.levels)
  }

  claim if succeeds {
    every name: Text {
      diary.levels.of_opponent(name)
        == if result.outcome.is_debated
            and @is_first_meeting(old diary)
            and is_same_saved_name(name, meant) {
              @level(old diary)
            } else {
              (old diary).levels.of_opponent(name)
            }
    }
  }

  // What's left in the form of a bye or a forfeit doesn't get into the ratings another way.
  claim if succeeds and not result.outcome.is_debated {
    identical(diary.levels, old diary.levels)
      and identical(diary.arguments, old diary.arguments)
      and identical(diary.answers, old diary.answers)
      and result.argument_ids.is_empty()
      and result.answer_ids.is_empty()
  }

  // So unless it replaces a debate, every rating and record is as it was.
  claim if succeeds and not result.outcome.is_debated and @original?.outcome.is_debated != true {
    identical(Season(diary.rounds, diary.levels), Season(old diary.rounds, old diary.levels))
  }

  if @original is some(original) and not diary.rounds.has(original) { fail Problem.stale }
  day = @day else fail Problem.no_day
  if today < day { fail Problem.future_day }
  outcome = @outcome else fail Problem.no_outcome
  if outcome.is_debated and unicode.trim(@opponent).is_empty() { fail Problem.no_opponent }
  if outcome.is_debated and @side is none { fail Problem.no_side }
  if outcome.is_debated and @met.any(met => met.is_stale(diary)) { fail Problem.stale_argument }

  (opponent, level, is_first) = (@opponent_in(diary), @level(diary), @is_first_meeting(diary))
  var round = Round {
    id: @original?.id else diary.new_id(),
    day,
    tournament: unicode.trim(@tournament),
    stage: @stage,
    opponent: if outcome == :bye { "" } else { opponent },
    side: @side else :pro,
    outcome,
    notes: unicode.trim(@notes),
  }

  if outcome.is_debated {
    if is_first and level != diary.levels.of_opponent(opponent) {
      diary.set_opponent_level(opponent, level)
    }

    // The levels are settled here, and nothing below changes them.
    prove every name: Text {
      diary.levels.of_opponent(name)
        == if is_first and is_same_saved_name(name, opponent) {
          level
        } else {
          (old diary).levels.of_opponent(name)
        }
    }

    (round.argument_ids, round.answer_ids) = register(@met, edit diary)
  }

  // Only the round that's being edited has this id.
  prove every other in old diary.rounds { (other.id == round.id) == (other == @original) }
  diary.put_round(round)
  round
}
