// Adding, renaming, merging and deleting an argument. proofs/argument_merge.stet shows what a merge
// does to the figures.
part of diary

// Returns the id of the argument with this title, which is added if there's none.
pub fn Diary.find_or_add_argument(edit self, title: Str) -> Int {
  claim @has_no_new_lookalikes(old self)
  claim any argument in @arguments { argument.id == result and is_typed_as(argument.title, title) }
  claim if (old self).argument_titled(title) is some(known) {
    result == known.id and identical(self, old self)
  } else {
    @arguments == old @arguments + [Argument { id: result, title: unicode.trim(title) }]
  }

  if @argument_titled(title) is some(known) { return known.id }
  id = @new_id()
  @arguments.push(Argument { id, title: unicode.trim(title) })
  id
}

pub fn Diary.set_aside(edit self, id: Int, is_set_aside: Bool) {
  at = @arguments.find_where(argument => argument.id == id) else return
  @arguments[at].is_set_aside = is_set_aside
}

// Rounds keep the ids of what's removed, which then match nothing.
pub fn Diary.remove_argument(edit self, id: Int) {
  @arguments.retain(argument => argument.id != id)
  @answers.retain(answer => answer.argument_id != id)
}

// Returns the id that the argument has afterward, which is another's if that had the title already.
pub fn Diary.rename_argument(edit self, id: Int, title: Str) -> Int {
  claim if (old self).argument(id) is not none
      and (old self).argument_titled(title, renamed_id: id) is some(namesake) {
    result == namesake.id
  } else {
    result == id
  }

  claim if result != id { @is_merge_of(old self, id, result) }
  claim @has_no_new_lookalikes(old self)

  // A plain renaming changes that title, and nothing else.
  claim if result == id {
    identical(self, Diary { ..old self, arguments: @arguments })
      and @arguments == (old @arguments).map(argument => if argument.id == id {
        Argument { ..argument, title: unicode.trim(title) }
      } else {
        argument
      })
  }

  at = @arguments.find_where(argument => argument.id == id) else return id
  if @argument_titled(title, renamed_id: id) is some(namesake) and namesake.id != id {
    @merge_arguments(id, namesake.id)
    return namesake.id
  }

  @arguments[at].title = unicode.trim(title)
  id
}

fn Diary.merge_arguments(edit self, from: Int, into: Int) {
  require from != into and @arguments.any(argument => argument.id == into)
  claim @is_merge_of(old self, from, into)

  for at, edit round in @rounds {
    invariant every done in 0..at { is_merged((old @rounds)[done], @rounds[done], from, into) }

    round.argument_ids = round.argument_ids.map(id => if id == from { into } else { id })
  }

  @answers = named_apart(@answers, from, into)
  for edit answer in @answers {
    if answer.argument_id == from { answer.argument_id = into }
  }

  @remove_argument(from)
}

// Numbers each answer to `from` whose name looks like that of an answer to `into`.
fn named_apart(answers: [Answer], from: Int, into: Int) -> List<Answer> {
  claim result.size == answers.size and every at, was in answers {
    result[at] == Answer { ..was, title: result[at].title }
      and is_named_apart(at, answers, result, from, into)
  }

  var named: List<Answer> = copy answers
  for at, answer in answers {
    // The answers before this one are named apart, and the rest are untouched.
    invariant named.size == answers.size and every i, was in answers {
      named[i] == Answer { ..was, title: named[i].title }
        and if i < at { is_named_apart(i, answers, named, from, into) } else { named[i] == was }
    }

    if answer.argument_id == from
        and answers.any(
          it => it.argument_id == into and is_same_typed_name(it.title, answer.title)
        ) {
      named[at].title = numbered(answer.title, named, from, into)
    }
  }

  named
}

// Adds the first number, from 2, that gives a name which no answer to either argument has.
fn numbered(title: Str, answers: [Answer], from: Int, into: Int) -> Text {
  claim every other in answers {
    if other.argument_id == from or other.argument_id == into {
      not is_same_typed_name(other.title, result)
    }
  }

  var number = 2
  loop {
    name = "{title} ({number})"
    is_taken = answers.any(it => {
      (it.argument_id == from or it.argument_id == into) and is_same_typed_name(it.title, name)
    })

    if not is_taken { return name }
    number += 1
  }
}

// The argument `from` has gone, `into` has its rounds and its answers, and nothing else has
// changed.
pub spec fn Diary.is_merge_of(self, before: Diary, from: Int, into: Int) -> Bool {
  identical(@levels, before.levels)
    and @topics == before.topics
    and @arguments == before.arguments.filter(argument => argument.id != from)
    and (any argument in @arguments { argument.id == into })
    and @answers.size == before.answers.size
    and (every at, was in before.answers {
      argument_id = if was.argument_id == from { into } else { was.argument_id }
      @answers[at] == Answer { ..was, argument_id, title: @answers[at].title }
        and is_named_apart(at, before.answers, @answers, from, into)
    })
    and @rounds.size == before.rounds.size
    and every at, was in before.rounds { is_merged(was, @rounds[at], from, into) }
}

// An answer keeps its name, unless it comes from `from`, and `into` has one that looks like it.
// Then no other answer to either looks like its new name.
spec fn is_named_apart(at: Size, was: [Answer], now: [Answer], from: Int, into: Int) -> Bool {
  is_taken = any kept in was {
    kept.argument_id == into and is_same_typed_name(kept.title, was[at].title)
  }

  if was[at].argument_id != from or not is_taken { return now[at].title == was[at].title }

  every i, other in now {
    if i != at and (other.argument_id == from or other.argument_id == into) {
      not is_same_typed_name(other.title, now[at].title)
    }
  }
}

spec fn is_merged(was: Round, now: Round, from: Int, into: Int) -> Bool {
  now == Round { ..was, argument_ids: now.argument_ids }
    and now.argument_ids == was.argument_ids.map(id => if id == from { into } else { id })
}
