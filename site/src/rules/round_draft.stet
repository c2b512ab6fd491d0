// A round as it's being filled in, and how it gets into the diary.
import time { Date }
import unicode
import ./diary { Diary }
import ./elo { Level }
import ./met { Met, answers_among, register }
import ./names { is_same_name }
import ./round { Outcome, Round, Side, Stage }

// `original` is the round that's being edited, as it was when the draft began.
pub data RoundDraft {
  original: Round? = none,
  day: Date?,
  tournament: Text = "",
  stage: Stage = :round_1,
  opponent: Text = "",
  first_impression: Level? = none,
  side: Side? = none,
  outcome: Outcome? = none,
  met: List<Met> = [],
  notes: Text = "",
}

pub table Problem | message: Str {
  no_day          | "Enter the date of the round."
  future_day      | "That date hasn't come yet."
  no_outcome      | "Choose a result."
  no_opponent     | "Say who you debated."
  no_side         | "Choose the side that you were on."
  stale_argument  | "An argument here was renamed, merged or deleted in another tab. Remove it, and enter it again."
  stale_round     | "This round was changed in another tab. Cancel, and start again."
}

// Carries on from the day's last round, if there is one.
pub fn RoundDraft.next(diary: Diary, day: Date) -> RoundDraft {
  that_day = diary.rounds.filter(round => round.day == day)
  last = that_day.max_by(round => round.order()) else return RoundDraft { day }
  stage = Stage.all.get(Int(last.stage) + 1) else :round_1
  RoundDraft { day, tournament: last.tournament, stage }
}

pub fn RoundDraft.editing(round: Round, diary: Diary) -> RoundDraft {
  arguments = diary.arguments.filter(argument => round.argument_ids.has(argument.id))
  RoundDraft {
    original: round,
    day: round.day,
    tournament: round.tournament,
    stage: round.stage,
    opponent: round.opponent,
    side: if round.outcome.is_debated { round.side } else { none },
    outcome: round.outcome,
    met: arguments.map(argument => Met {
      title: argument.title,
      argument_id: argument.id,
      answer_ids: answers_among(round.answer_ids, argument.id, diary),
    }),
    notes: round.notes,
  }
}

// A first impression is only asked for, and only saved, while this is true.
pub fn RoundDraft.is_first_meeting(self, diary: Diary) -> Bool {
  not diary.rounds.any(round => {
    round.id != @original?.id
      and round.outcome.is_debated
      and is_same_name(round.opponent, @opponent)
  })
}

// Until a level is chosen, the opponent keeps the one they have, even if their name is corrected.
pub fn RoundDraft.level(self, diary: Diary) -> Level {
  @first_impression else diary.levels.of_opponent(@original?.opponent else @opponent)
}

pub fn RoundDraft.save(self, edit diary: Diary, today: Date) -> Round {
  claim if fails { identical(diary, old diary) } else { diary.rounds.has(result) }
  claim if succeeds { @day == result.day and @outcome == result.outcome }

  // What's left in the form of a bye or a forfeit doesn't get into the ratings another way.
  claim if succeeds and not result.outcome.is_debated {
    identical(diary.levels, old diary.levels) and identical(diary.arguments, old diary.arguments)
  }

  if @original is some(original) and not diary.rounds.has(original) { fail Problem.stale_round }
  day = @day else fail Problem.no_day
  if today < day { fail Problem.future_day }
  outcome = @outcome else fail Problem.no_outcome
  if outcome.is_debated and unicode.trim(@opponent).is_empty() { fail Problem.no_opponent }
  if outcome.is_debated and @side is none { fail Problem.no_side }
  if outcome.is_debated and @met.any(met => met.is_stale(diary)) { fail Problem.stale_argument }

  var round = Round {
    id: @original?.id else diary.new_id(),
    day,
    tournament: unicode.trim(@tournament),
    stage: @stage,
    opponent: if outcome == :bye { "" } else { unicode.trim(@opponent) },
    side: @side else :pro,
    outcome,
    notes: unicode.trim(@notes),
  }

  if outcome.is_debated {
    level = @level(diary)
    if @is_first_meeting(diary) and level != diary.levels.of_opponent(@opponent) {
      diary.set_opponent_level(@opponent, level)
    }

    (round.argument_ids, round.answer_ids) = register(@met, edit diary)
  }

  diary.put_round(round)
  round
}
