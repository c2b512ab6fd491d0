// Which pair, argument or answer a typed name means, by the rule in `names.meant_by`.
part of diary

pub fn Diary.argument_titled(self, title: Str, renamed_id: Int? = none) -> Argument? {
  claim if @arguments.any(it => is_same_saved_name(it.title, title)) {
    result is some(meant) and is_same_saved_name(meant.title, title)
  }

  names.meant_by(title, @arguments, it => it.title, it => it.id == renamed_id, all => all.first())
}

pub fn Diary.answer_titled(self, argument_id: Int, title: Str, renamed_id: Int? = none) -> Answer? {
  claim if @answers.any(
    it => it.argument_id == argument_id and is_same_saved_name(it.title, title)
  ) {
    result is some(meant) and is_same_saved_name(meant.title, title)
  }

  claim if result is some(meant) {
    @answers.has(meant)
      and meant.argument_id == argument_id
      and is_same_typed_name(meant.title, title)
  } else {
    every other in @answers {
      if other.argument_id == argument_id and other.id != renamed_id {
        not is_same_typed_name(other.title, title)
      }
    }
  }

  known = @answers_to(argument_id)
  names.meant_by(title, known, it => it.title, it => it.id == renamed_id, all => all.first())
}

// A pair has no id, but only its entries in the log, so this returns the name to save. Ratings go
// by that, so a name that only looks like theirs has to be saved in their spelling.
pub fn Diary.opponent_named(self, typed: Str, is_renamed: fn(Round) -> Bool) -> Text {
  claim if @rounds.all(it => is_renamed(it) or not is_same_typed_name(it.opponent, typed))
      or @rounds.any(it => is_same_saved_name(it.opponent, typed)) {
    result == unicode.trim(typed)
  } else {
    any round in @rounds {
      round.opponent == result and is_same_typed_name(result, typed)
    }
  }

  match names.meant_by(typed, @rounds, it => it.opponent, is_renamed, all => first_debated(all)) {
    some(round) if not is_same_saved_name(round.opponent, typed) => round.opponent
    else => unicode.trim(typed)
  }
}

// A bye or a forfeit is only picked if there's no debate.
fn first_debated(rounds: [Round]) -> Round? {
  rounds.min_by(round => (not round.outcome.is_debated, round.order()))
}

// If two pairs, two arguments or two answers to one argument look alike, each had that look before.
pub spec fn Diary.has_no_new_lookalikes(self, before: Diary) -> Bool {
  has_no_new_pairs_alike(@rounds, before.rounds)
    and has_no_new_arguments_alike(@arguments, before.arguments)
    and has_no_new_answers_alike(@answers, before.answers)
}

// A bye names nobody.
spec fn has_no_new_pairs_alike(now: [Round], before: [Round]) -> Bool {
  every a in now {
    key = saved_key(a.opponent)
    every b in now {
      if a.opponent != ""
          and typed_key(a.opponent) == typed_key(b.opponent)
          and key != saved_key(b.opponent) {
        any was in before { saved_key(was.opponent) == key }
      }
    }
  }
}

pub spec fn has_no_new_arguments_alike(now: [Argument], before: [Argument]) -> Bool {
  every a in now {
    every b in now {
      if a.id != b.id and typed_key(a.title) == typed_key(b.title) {
        any was in before {
          was.id == a.id and typed_key(was.title) == typed_key(a.title)
        }
      }
    }
  }
}

pub spec fn has_no_new_answers_alike(now: [Answer], before: [Answer]) -> Bool {
  every a in now {
    every b in now {
      if a.id != b.id
          and a.argument_id == b.argument_id
          and typed_key(a.title) == typed_key(b.title) {
        any was in before {
          was.id == a.id and typed_key(was.title) == typed_key(a.title)
        }
      }
    }
  }
}
