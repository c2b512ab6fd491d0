// Logging and deleting a round, and Undo.
part of diary

// Adds the round, or replaces the one that has its id.
pub fn Diary.put_round(edit self, round: Round) {
  claim @rounds.has(round)
  claim every i, other in old @rounds { other.id == round.id or @rounds[i] == other }
  claim if (old @rounds).any(other => other.id == round.id) {
    @rounds == (old @rounds).map(other => if other.id == round.id { round } else { other })
  } else {
    @rounds == old @rounds + [round]
  }

  @next_id = max(@next_id, round.id + 1)
  match @rounds.find_where(other => other.id == round.id) {
    some(at) => @rounds[at] = round
    none => @rounds.push(round)
  }
}

pub fn Diary.remove_round(edit self, id: Int) {
  claim identical(@rounds, (old @rounds).filter(round => round.id != id))

  @rounds.retain(round => round.id != id)
}

// Brings a deleted round back. Meanwhile another tab may have restored a backup, in which a
// different round has this id, or merged the round's answers into a different argument.
pub fn Diary.undo_removal(edit self, round: Round) {
  claim if (old @rounds).any(other => other.id == round.id) {
    identical(self, old self)
  } else {
    @rounds.last() is some(back)
      and @rounds == old @rounds + [back]
      and is_completed(round, back, @answers)
  }

  if @round(round.id) is not none { return }
  @put_round(completed(round, @answers))
}

fn completed(round: Round, answers: [Answer]) -> Round {
  claim is_completed(round, result, answers)

  answered = answers.filter(it => round.answer_ids.has(it.id)).map(it => it.argument_id)
  missing = answered.filter(id => not round.argument_ids.has(id))
  Round { ..round, argument_ids: round.argument_ids + missing }
}

// The round is as it was, but has also met the argument of each answer that it names.
spec fn is_completed(was: Round, now: Round, answers: [Answer]) -> Bool {
  now == Round { ..was, argument_ids: now.argument_ids } and every id: Int {
    now.argument_ids.has(id)
      == (was.argument_ids.has(id)
        or any answer in answers { answer.argument_id == id and was.answer_ids.has(answer.id) })
  }
}
