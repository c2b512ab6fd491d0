// The arguments and answers on a round's form, and how they get into the diary.
import unicode
import ./diary { Diary, has_no_new_answers_alike, has_no_new_arguments_alike }
import ./names { is_same_saved_name, is_typed_as, is_same_typed_name }
import ./playbook { Answer, Argument }
import ./round { Round }

// An argument that was met, and what was said to it. The argument has no id if it's new to the
// diary, and `new_answer` may name an answer that is. Its `row` on the form, and so the focus
// there, outlasts a correction of its name.
pub data Met {
  key row: Int = 0,
  title: Text,
  argument_id: Int? = none,
  answer_ids: List<Int> = [],
  new_answer: Text = "",
}

// Another tab has renamed, merged or deleted the argument since it was entered.
pub fn Met.is_stale(self, diary: Diary) -> Bool {
  claim result
    == (@argument_id is not none and every argument in diary.arguments { not @names(argument) })

  @argument_id is some(id) and diary.argument(id)?.title != @title
}

pub fn Met.known_id(self, diary: Diary) -> Int? {
  if @argument_id is none { diary.argument_titled(@title)?.id } else { @argument_id }
}

// Those of the ids that belong to this argument's answers.
pub fn answers_among(ids: [Int], argument_id: Int, diary: Diary) -> List<Int> {
  claim every answer in diary.answers {
    result.has(answer.id) == (answer.argument_id == argument_id and ids.has(answer.id))
  }

  claim every id in result {
    any answer in diary.answers { answer.id == id }
  }

  diary.answers_to(argument_id).map(answer => answer.id).filter(id => ids.has(id))
}

// The form has the round's arguments, with just its answers ticked and nothing typed.
pub spec fn is_as_logged(all_met: [Met], round: Round, diary: Diary) -> Bool {
  (every met in all_met {
    any argument in diary.arguments { met.is_logged_as(argument, round, diary) }
  })
    and every argument in diary.arguments {
      if round.argument_ids.has(argument.id) {
        any met in all_met { met.argument_id == argument.id }
      }
    }
}

spec fn Met.is_logged_as(self, argument: Argument, round: Round, diary: Diary) -> Bool {
  round.argument_ids.has(argument.id)
    and @argument_id == argument.id
    and @title == argument.title
    and @new_answer.is_empty()
    and (every id in @answer_ids {
      any answer in diary.answers { answer.id == id }
    })
    and every answer in diary.answers {
      @answer_ids.has(answer.id)
        == (answer.argument_id == argument.id and round.answer_ids.has(answer.id))
    }
}

spec fn Met.names(self, argument: Argument) -> Bool {
  match @argument_id {
    some(id) => argument.id == id and argument.title == @title
    none => is_typed_as(argument.title, @title)
  }
}

spec fn Met.has_new_answer(self) -> Bool { not unicode.trim(@new_answer).is_empty() }

spec fn Met.has_typed(self, answer: Answer) -> Bool {
  @has_new_answer() and is_typed_as(answer.title, @new_answer)
}

// There's an id for each argument that was entered, and for no other.
pub spec fn are_arguments_of(all_met: [Met], argument_ids: [Int], arguments: [Argument]) -> Bool {
  argument_ids.size == all_met.size and every at, met in all_met {
    any argument in arguments { argument.id == argument_ids[at] and met.names(argument) }
  }
}

// Each answer that was ticked is there, if it's an answer to that argument.
pub spec fn has_ticked_answers(
  all_met: [Met],
  argument_ids: [Int],
  answer_ids: [Int],
  answers: [Answer],
) -> Bool {
  every at, met in all_met {
    every answer in answers {
      if answer.argument_id == argument_ids[at] and met.answer_ids.has(answer.id) {
        answer_ids.has(answer.id)
      }
    }
  }
}

pub spec fn has_typed_answers(
  all_met: [Met],
  argument_ids: [Int],
  answer_ids: [Int],
  answers: [Answer],
) -> Bool {
  every at, met in all_met {
    if met.has_new_answer() {
      any answer in answers {
        answer.argument_id == argument_ids[at]
          and met.has_typed(answer)
          and answer_ids.has(answer.id)
      }
    }
  }
}

// Each id is of an answer that was ticked or typed, under its own argument.
pub spec fn has_no_other_answers(
  all_met: [Met],
  argument_ids: [Int],
  answer_ids: [Int],
  answers: [Answer],
) -> Bool {
  every id in answer_ids {
    any answer in answers {
      answer.id == id and any at, met in all_met {
        answer.argument_id == argument_ids[at] and (met.answer_ids.has(id) or met.has_typed(answer))
      }
    }
  }
}

// The known arguments and answers are as they were, and any new ones are among these ids.
pub spec fn only_adds(before: Diary, after: Diary, argument_ids: [Int], answer_ids: [Int]) -> Bool {
  before.arguments.is_prefix_of(after.arguments)
    and before.answers.is_prefix_of(after.answers)
    and (every at in before.arguments.size..after.arguments.size {
      argument_ids.has(after.arguments[at].id)
    })
    and every at in before.answers.size..after.answers.size { answer_ids.has(after.answers[at].id) }
}

// Adds whatever is new to the diary, and returns the ids of the arguments and of the answers.
pub fn register(all_met: [Met], edit diary: Diary) -> (List<Int>, List<Int>) {
  proved require every met in all_met { not met.is_stale(diary) }
  claim are_arguments_of(all_met, result.0, diary.arguments)
  claim has_ticked_answers(all_met, result.0, result.1, old diary.answers)
  claim has_typed_answers(all_met, result.0, result.1, diary.answers)
  claim has_no_other_answers(all_met, result.0, result.1, diary.answers)
  claim only_adds(old diary, diary, result.0, result.1)
  claim identical(diary.rounds, old diary.rounds) and identical(diary.levels, old diary.levels)
  claim diary.topics == old diary.topics
  claim has_no_new_arguments_alike(diary.arguments, old diary.arguments)
  claim has_no_new_answers_alike(diary.answers, old diary.answers)

  var argument_ids = List<Int>(), answer_ids = List<Int>()
  for at, met in all_met {
    invariant only_adds(old diary, diary, argument_ids, answer_ids)
    invariant are_arguments_of(all_met[..at], argument_ids, diary.arguments)
    invariant has_typed_answers(all_met[..at], argument_ids, answer_ids, diary.answers)
    invariant has_no_other_answers(all_met[..at], argument_ids, answer_ids, diary.answers)
    invariant has_no_new_arguments_alike(diary.arguments, old diary.arguments)
    invariant has_no_new_answers_alike(diary.answers, old diary.answers)

    argument_id = met.argument_id else diary.find_or_add_argument(met.title)
    argument_ids.push(argument_id)
    answer_ids.extend(answers_among(met.answer_ids, argument_id, diary))
    if unicode.trim(met.new_answer).is_empty() { continue }

    known_id = diary.answer_titled(argument_id, met.new_answer)?.id
    answer_ids.push(known_id else diary.add_answer(argument_id, met.new_answer, ""))
  }

  (argument_ids, answer_ids)
}

// Adds the arguments that these lines name, each once. They go at the end, or in place of the one
// whose name is being corrected, and then its answers go with the name.
pub fn choose(lines: [Text], corrected: Text?, before: [Met], diary: Diary) -> List<Met> {
  claim every met in before { met.title == corrected or result.has(met) }

  var entered = List<Met>()
  others = before.filter(met => met.title != corrected)
  last_row = before.map(met => met.row).max() else 0
  for line in lines {
    known = diary.argument_titled(line)
    title: Text = known?.title else unicode.trim(line)
    met = Met { row: last_row + 1 + entered.size, title, argument_id: known?.id }
    if title.is_empty() or met.is_among(others) or met.is_among(entered) { continue }
    entered.push(met)
  }

  at = before.find_where(met => met.title == corrected) else return others + entered
  if entered.find_where(met => met.title == corrected) is some(unchanged) {
    entered[unchanged] = before[at]
  } else if not entered.is_empty() {
    entered[0].row = before[at].row
    entered[0].answer_ids = before[at].answer_ids
    entered[0].new_answer = before[at].new_answer
  }

  others[..at] + entered + others[at..]
}

// Two known arguments may look alike, and a round can have met both.
fn Met.is_among(self, all_met: [Met]) -> Bool {
  all_met.any(met => if @argument_id is none or met.argument_id is none {
    is_same_typed_name(met.title, @title)
  } else {
    is_same_saved_name(met.title, @title)
  })
}
