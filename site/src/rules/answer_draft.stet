// An answer as it's being written, rewritten or corrected.
import time { Date }
import unicode
import ./diary { Diary }
import ./names { typed_key }
import ./playbook { Answer }
import ./round { Round }
import ./wording { Clash, Wording }

// The cases hold the answer as it was when the draft began.
pub type Purpose = add | rewrite(Answer) | correct(Answer, Size)

pub data AnswerDraft {
  argument_id: Int,
  purpose: Purpose = :add,
  title: Text = "",
  text: Text = "",
  first_day: Date? = none,
}

pub type Problem = no_title | title_taken | no_new_text | no_day | clash(Clash) | stale

// A rewrite starts today, unless that would claim rounds which were debated with the old wording.
pub fn AnswerDraft.rewriting(answer: Answer, diary: Diary, today: Date) -> AnswerDraft {
  claim result.purpose == :rewrite(answer) and result.argument_id == answer.argument_id

  // It starts on the first free day from today on.
  claim every day: Date {
    (today <= day and is_free(day, answer, diary))
      == (result.first_day is some(first) and first <= day)
  }

  // So no round moves unless the date is changed.
  claim every round in diary.rounds {
    if counts_for(round, answer) {
      result.version_after(round.day) == answer.wording.version_on(round.day)
    }
  }

  taken = rounds_using(answer, diary).map(round => round.day)
    + answer.wording.rewrites.map(it => it.since)
  first_day: Date? = if taken.max() is some(last) and today <= last {
    day_after(last)
  } else {
    today
  }

  AnswerDraft {
    argument_id: answer.argument_id,
    purpose: :rewrite(answer),
    title: answer.title,
    text: answer.wording.text_of(answer.wording.latest()),
    first_day,
  }
}

// It's none at the end of the calendar.
fn day_after(day: Date) -> Date? {
  claim every other: Date { (day < other) == (result is some(next) and next <= other) } by {
    time.epoch_day_round_trip(other)
  }

  day.plus_days(1)
}

// A version that began on this day would take no logged round, and clash with no other version.
spec fn is_free(day: Date, answer: Answer, diary: Diary) -> Bool {
  (every round in diary.rounds { not counts_for(round, answer) or round.day < day })
    and every rewrite in answer.wording.rewrites { rewrite.since < day }
}

spec fn counts_for(round: Round, answer: Answer) -> Bool {
  (round.outcome is :won | :lost) and round.answer_ids.has(answer.id)
}

pub fn AnswerDraft.correcting(answer: Answer, version: Size) -> AnswerDraft {
  claim result.purpose == :correct(answer, version) and result.argument_id == answer.argument_id

  // No round moves unless the date is changed.
  claim every day: Date { result.version_after(day) == answer.wording.version_on(day) }

  AnswerDraft {
    argument_id: answer.argument_id,
    purpose: :correct(answer, version),
    title: answer.title,
    text: answer.wording.text_of(version),
    first_day: answer.wording.first_day(version),
  }
}

fn rounds_using(answer: Answer, diary: Diary) -> List<Round> {
  diary.rounds.filter(round => round.outcome.is_debated and round.answer_ids.has(answer.id))
}

fn AnswerDraft.original(self) -> Answer? {
  match @purpose {
    :add => none
    :rewrite(answer) | :correct(answer, _) => answer
  }
}

pub fn AnswerDraft.has_first_day(self) -> Bool { @purpose is not :add | :correct(_, 0) }

// The version that a round on this day should be credited to, once the draft is saved.
spec fn AnswerDraft.version_after(self, day: Date) -> Int {
  match (@purpose, @first_day) {
    (:add, _) => 0
    (:rewrite(answer), some(since)) if since <= day => answer.wording.latest() + 1
    (:correct(answer, version), some(since)) =>
      answer.wording.version_once_redated(version, since, day)
    (:rewrite(answer) | :correct(answer, _), _) => answer.wording.version_on(day)
  }
}

// The draft's text is in the version that it was written for, and the others keep theirs.
spec fn AnswerDraft.is_written_in(self, saved: Wording) -> Bool {
  (every day: Date { saved.version_on(day) == @version_after(day) }) and match @purpose {
    :add => saved.latest() == 0 and saved.original == unicode.trim(@text)
    :rewrite(answer) => saved.latest() == answer.wording.latest() + 1
      and @is_text_of(saved.latest(), saved, answer.wording)
    :correct(answer, version) =>
      saved.latest() == answer.wording.latest() and @is_text_of(version, saved, answer.wording)
  }
}

spec fn AnswerDraft.is_text_of(self, written: Size, saved: Wording, before: Wording) -> Bool {
  every version in 0..=saved.latest() {
    if version == written {
      saved.text_of(version) == unicode.trim(@text)
    } else {
      saved.text_of(version) == before.text_of(version)
    }
  }
}

fn AnswerDraft.new_wording(self) -> Wording fails Problem {
  claim if succeeds { @is_written_in(result) }

  text = unicode.trim(@text)
  var changed = @original()?.wording else return Wording(text)
  if @purpose is :correct(_, version) {
    changed.correct_text(version, text)
    if version == 0 { return changed }
    day = @first_day else fail Problem.no_day
    changed.correct_first_day(version, day) catch clash { fail Problem.clash(clash) }
  } else {
    if text.is_empty() or text == changed.text_of(changed.latest()) { fail Problem.no_new_text }
    day = @first_day else fail Problem.no_day
    changed.rewrite(day, text) catch clash { fail Problem.clash(clash) }
  }

  changed
}

// How many logged rounds would go to a different version if this were saved.
pub fn AnswerDraft.rounds_moved(self, diary: Diary) -> Int {
  answer = @original() else return 0
  changed = @new_wording() catch _ { return 0 }
  rounds_using(answer, diary)
    .count(round => changed.version_on(round.day) != answer.wording.version_on(round.day))
}

pub fn AnswerDraft.save(self, edit diary: Diary) {
  claim if fails { identical(diary, old diary) }
  claim diary.has_no_new_lookalikes(old diary)
  claim identical(diary.rounds, old diary.rounds) and identical(diary.levels, old diary.levels)
  claim identical(diary.arguments, old diary.arguments) and diary.topics == old diary.topics
  claim if succeeds and @purpose is :add {
    diary.answers.last() is some(added)
      and diary.answers == old diary.answers + [added]
      and added.argument_id == @argument_id
      and @is_written_in(added.wording)
  }

  // Just the draft's own answer changes, and just the rounds that the form counted are moved.
  claim if succeeds and @original() is some(answer) {
    (old diary.answers).has(answer)
      and diary.answers.size == old diary.answers.size
      and every at, was in old diary.answers {
        now = diary.answers[at]
        if was != answer {
          now == was
        } else {
          now == Answer { ..was, title: unicode.trim(@title), wording: now.wording }
            and @is_written_in(now.wording)
            and @rounds_moved(old diary) == diary.rounds.count(round => {
              counts_for(round, was)
                and now.wording.version_on(round.day) != was.wording.version_on(round.day)
            })
        }
      }
  }

  original = @original()
  if diary.argument(@argument_id) is none { fail Problem.stale }
  if original is some(answer) and not diary.answers.has(answer) { fail Problem.stale }
  if unicode.trim(@title).is_empty() { fail Problem.no_title }
  argument_id = original?.argument_id else @argument_id
  if diary.answer_titled(argument_id, @title, renamed_id: original?.id) is some(namesake)
      and namesake.id != original?.id {
    fail Problem.title_taken
  }

  // The title is the one that the answer had, or is like no other.
  prove (original is some(answer) and typed_key(answer.title) == typed_key(unicode.trim(@title)))
    or every other in diary.answers {
      if other.argument_id == argument_id and other.id != original?.id {
        typed_key(other.title) != typed_key(unicode.trim(@title))
      }
    }

  changed = @new_wording()
  if original is some(answer) {
    diary.rename_answer(answer.id, @title)
    diary.change_wording(answer.id, it => it = changed)

    // No other answer's title has changed.
    prove diary.answers.size == old diary.answers.size and every at, now in diary.answers {
      was = (old diary.answers)[at]
      now.id == was.id
        and now.argument_id == was.argument_id
        and now.title == if was.id == answer.id { unicode.trim(@title) } else { was.title }
    }
  } else {
    _ = diary.add_answer(@argument_id, @title, changed.original)
  }
}
