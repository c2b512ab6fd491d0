// Which pair, argument or answer a typed name means.
part of diary

// The argument that a typed title means: the one of that name, or else the oldest that looks like
// it. One that's being renamed isn't matched by its look, so that it can be respelled.
pub fn Diary.argument_titled(self, title: Str, renamed_id: Int? = none) -> Argument? {
  claim if @arguments.any(it => is_same_saved_name(it.title, title)) {
    result is some(meant) and is_same_saved_name(meant.title, title)
  }

  @arguments.first_where(it => is_same_saved_name(it.title, title))
    else @arguments.first_where(it => it.id != renamed_id and is_same_typed_name(it.title, title))
}

// An answer is found in the same way.
pub fn Diary.answer_titled(self, argument_id: Int, title: Str, renamed_id: Int? = none) -> Answer? {
  claim if @answers.any(
    it => it.argument_id == argument_id and is_same_saved_name(it.title, title)
  ) {
    result is some(meant) and is_same_saved_name(meant.title, title)
  }

  @answers.first_where(it => it.argument_id == argument_id and is_same_saved_name(it.title, title))
    else @answers.first_where(it => {
      it.argument_id == argument_id and it.id != renamed_id and is_same_typed_name(it.title, title)
    })
}

// So is a pair, whose name is returned. Ratings go by `is_same_saved_name`, so a name that only
// looks like theirs has to be saved in their spelling. The oldest is the one that was debated
// first.
pub fn Diary.opponent_named(self, typed: Str, is_renamed: fn(Round) -> Bool) -> Text {
  claim if @rounds.all(it => is_renamed(it) or not is_same_typed_name(it.opponent, typed))
      or @rounds.any(it => is_same_saved_name(it.opponent, typed)) {
    result == unicode.trim(typed)
  } else {
    any round in @rounds {
      round.opponent == result and is_same_typed_name(result, typed)
    }
  }

  // A form asks this at every key, so the log is only gone through once.
  (name, wanted) = (unicode.trim(typed), typed_key(typed))
  alike = @rounds.filter(round => typed_key(round.opponent) == wanted)
  if alike.any(round => is_same_saved_name(round.opponent, typed)) { return name }
  others = alike.filter(round => not is_renamed(round))
  others.min_by(round => (not round.outcome.is_debated, round.order()))?.opponent else name
}

// If two pairs, two arguments or two answers to one argument look alike, each had that look before.
pub spec fn Diary.has_no_new_lookalikes(self, before: Diary) -> Bool {
  has_no_new_pairs_alike(@rounds, before.rounds)
    and has_no_new_arguments_alike(@arguments, before.arguments)
    and has_no_new_answers_alike(@answers, before.answers)
}

// A bye names nobody.
spec fn has_no_new_pairs_alike(now: [Round], before: [Round]) -> Bool {
  every a in now {
    key = saved_key(a.opponent)
    every b in now {
      if a.opponent != ""
          and typed_key(a.opponent) == typed_key(b.opponent)
          and key != saved_key(b.opponent) {
        any was in before { saved_key(was.opponent) == key }
      }
    }
  }
}

pub spec fn has_no_new_arguments_alike(now: [Argument], before: [Argument]) -> Bool {
  every a in now {
    every b in now {
      if a.id != b.id and typed_key(a.title) == typed_key(b.title) {
        any was in before {
          was.id == a.id and typed_key(was.title) == typed_key(a.title)
        }
      }
    }
  }
}

pub spec fn has_no_new_answers_alike(now: [Answer], before: [Answer]) -> Bool {
  every a in now {
    every b in now {
      if a.id != b.id
          and a.argument_id == b.argument_id
          and typed_key(a.title) == typed_key(b.title) {
        any was in before {
          was.id == a.id and typed_key(was.title) == typed_key(a.title)
        }
      }
    }
  }
}
