// What restoring.stet checks and mends in a backup, which may have been edited by hand.
part of diary

pub fn Diary.has_ids_up_to(self, limit: Int) -> Bool {
  @next_id <= limit and @ids_named().all(id => id < limit)
}

pub fn Diary.mend(edit self) {
  claim @is_mended(old self)

  if @ids_named().max() is some(highest) { @next_id = max(@next_id, highest + 1) }
  @rounds = @rounds.map(round => completed(round, @answers))
}

// The ids that rounds and answers refer to, which may be of things that have gone.
fn Diary.ids_named(self) -> List<Int> {
  @rounds.flat_map(round => round.argument_ids + round.answer_ids)
    + @answers.map(answer => answer.argument_id)
}

// Each round is completed, nothing new will get an id that was named, and the rest is as it was.
pub spec fn Diary.is_mended(self, before: Diary) -> Bool {
  identical(self, Diary { ..before, rounds: @rounds, next_id: @next_id })
    and @rounds.size == before.rounds.size
    and (every at, was in before.rounds { is_completed(was, @rounds[at], @answers) })
    and (every round in before.rounds {
      (every id in round.argument_ids { id < @next_id })
        and every id in round.answer_ids { id < @next_id }
    })
    and every answer in @answers { answer.argument_id < @next_id }
}
