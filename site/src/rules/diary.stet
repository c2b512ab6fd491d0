// Everything that the pair have written down. Ratings and records aren't saved, but derived.
import json { Json }
import unicode
import ./elo { Level }
import ./names { is_same_name, is_typed_as, look, look_alike }
import ./playbook { Answer, Argument }
import ./ratings { Levels }
import ./round { Round }
import ./topics { Topic }
import ./wording { Wording }

// An id is never handed out twice, so nothing new inherits the record of something deleted.
pub type Diary {
  pub readonly levels: Levels,
  pub readonly rounds: List<Round>,
  pub readonly arguments: List<Argument>,
  pub readonly answers: List<Answer>,
  pub readonly topics: List<Topic> = [],
  next_id: Int,
}
  // allow(slow-guard): A school career has several hundred rounds.
  claim every i, round in @rounds {
    round.id < @next_id and every j in 0..i { @rounds[j].id != round.id }
  }
  // allow(slow-guard): A topic has a few dozen arguments.
  claim every i, argument in @arguments {
    argument.id < @next_id and every j in 0..i { @arguments[j].id != argument.id }
  }
  // allow(slow-guard): An argument has a few answers.
  claim every i, answer in @answers {
    answer.id < @next_id and every j in 0..i { @answers[j].id != answer.id }
  }
  // allow(slow-guard): A season has a handful of topics.
  claim every i, topic in @topics {
    topic.id < @next_id and every j in 0..i { @topics[j].id != topic.id }
  }

pub Diary is Json

pub fn Diary.new() -> Diary {
  Diary { levels: Levels {}, rounds: [], arguments: [], answers: [], next_id: 1 }
}

pub fn Diary.new_id(edit self) -> Int {
  @next_id += 1
  @next_id - 1
}

pub fn Diary.round(self, id: Int) -> Round? { @rounds.first_where(it => it.id == id) }

pub fn Diary.argument(self, id: Int) -> Argument? { @arguments.first_where(it => it.id == id) }

// The argument that a typed title means: the one of that name, or else the oldest that looks like
// it. One that's being renamed isn't matched by its look, so that it can be respelled.
pub fn Diary.argument_titled(self, title: Str, renamed_id: Int? = none) -> Argument? {
  claim if @arguments.any(it => is_same_name(it.title, title)) {
    result is some(meant) and is_same_name(meant.title, title)
  }

  @arguments.first_where(it => is_same_name(it.title, title))
    else @arguments.first_where(it => it.id != renamed_id and look_alike(it.title, title))
}

pub fn Diary.answers_to(self, argument_id: Int) -> List<Answer> {
  @answers.filter(answer => answer.argument_id == argument_id)
}

// An answer is found in the same way.
pub fn Diary.answer_titled(self, argument_id: Int, title: Str, renamed_id: Int? = none) -> Answer? {
  claim if @answers.any(it => it.argument_id == argument_id and is_same_name(it.title, title)) {
    result is some(meant) and is_same_name(meant.title, title)
  }

  @answers.first_where(it => it.argument_id == argument_id and is_same_name(it.title, title))
    else @answers.first_where(it => {
      it.argument_id == argument_id and it.id != renamed_id and look_alike(it.title, title)
    })
}

// So is a pair, whose name is returned. Ratings go by `is_same_name`, so a name that only looks
// like theirs has to be saved in their spelling. The oldest is the one that was debated first.
pub fn Diary.opponent_named(self, typed: Str, is_renamed: fn(Round) -> Bool) -> Text {
  claim if @rounds.all(it => is_renamed(it) or not look_alike(it.opponent, typed))
      or @rounds.any(it => is_same_name(it.opponent, typed)) {
    result == unicode.trim(typed)
  } else {
    any round in @rounds { round.opponent == result and look_alike(result, typed) }
  }

  // A form asks this at every key, so the log is only gone through once.
  (name, wanted) = (unicode.trim(typed), look(typed))
  alike = @rounds.filter(round => look(round.opponent) == wanted)
  if alike.any(round => is_same_name(round.opponent, typed)) { return name }
  others = alike.filter(round => not is_renamed(round))
  others.min_by(round => (not round.outcome.is_debated, round.order()))?.opponent else name
}

// The log and the round's form show an answer under its argument, so the round has to name both.
pub spec fn Diary.shows_answer(self, round: Round, answer: Answer) -> Bool {
  round.answer_ids.has(answer.id)
    and round.argument_ids.has(answer.argument_id)
    and any argument in @arguments { argument.id == answer.argument_id }
}

// If two pairs, two arguments or two answers to one argument look alike, each had that look before.
pub spec fn Diary.has_no_new_lookalikes(self, before: Diary) -> Bool {
  has_no_new_pairs_alike(@rounds, before.rounds)
    and has_no_new_arguments_alike(@arguments, before.arguments)
    and has_no_new_answers_alike(@answers, before.answers)
}

// A bye names nobody.
spec fn has_no_new_pairs_alike(now: [Round], before: [Round]) -> Bool {
  every a in now {
    key = unicode.name_key(a.opponent)
    every b in now {
      if a.opponent != ""
          and look(a.opponent) == look(b.opponent)
          and key != unicode.name_key(b.opponent) {
        any was in before { unicode.name_key(was.opponent) == key }
      }
    }
  }
}

pub spec fn has_no_new_arguments_alike(now: [Argument], before: [Argument]) -> Bool {
  every a in now {
    every b in now {
      if a.id != b.id and look(a.title) == look(b.title) {
        any was in before { was.id == a.id and look(was.title) == look(a.title) }
      }
    }
  }
}

pub spec fn has_no_new_answers_alike(now: [Answer], before: [Answer]) -> Bool {
  every a in now {
    every b in now {
      if a.id != b.id and a.argument_id == b.argument_id and look(a.title) == look(b.title) {
        any was in before { was.id == a.id and look(was.title) == look(a.title) }
      }
    }
  }
}

pub fn Diary.set_our_level(edit self, level: Level) { @levels.ours = level }

pub fn Diary.set_opponent_level(edit self, name: Str, level: Level) {
  @levels.opponents[unicode.name_key(name)] = level
}

pub fn Diary.has_opponent(self, name: Str) -> Bool { @rounds.any(round => round.is_against(name)) }

// The level that a pair starts from, if `from` is renamed `to`. A forfeit has no say in which name
// came first, since it would then affect the ratings.
pub fn Diary.level_once_renamed(self, from: Str, to: Str) -> Level {
  claim @is_starting_level(result, from, to)

  debates = @rounds.filter(round => round.outcome.is_debated)
  theirs = debates.filter(round => round.is_against(from) or round.is_against(to))
  @levels.of_opponent(theirs.min_by(round => round.order())?.opponent else from)
}

spec fn Diary.is_starting_level(self, level: Level, from: Str, to: Str) -> Bool {
  (if not @would_merge(from, to) {
    level == (@levels.opponents.get(unicode.name_key(from)) else Level.average)
  })
    and every first in @rounds {
      if @is_first_debate(first, from, to) { level == @levels.of_opponent(first.opponent) }
    }
}

spec fn Diary.is_first_debate(self, first: Round, a: Str, b: Str) -> Bool {
  first.outcome.is_debated and names_either(first, a, b) and every other in @rounds {
    if other.outcome.is_debated and names_either(other, a, b) { not other.is_before(first) }
  }
}

spec fn names_either(round: Round, a: Str, b: Str) -> Bool {
  key = unicode.name_key(round.opponent)
  (key == unicode.name_key(a) or key == unicode.name_key(b))
    and (round.opponent != "" or round.outcome.is_debated)
}

pub spec fn Diary.would_merge(self, from: Str, to: Str) -> Bool {
  unicode.name_key(from) != unicode.name_key(to)
    and any round in @rounds { names_either(round, to, to) }
}

pub spec fn renamed(round: Round, from: Str, to: Str) -> Round {
  if names_either(round, from, to) { Round { ..round, opponent: to } } else { round }
}

// Every round is still there, once, and only its opponent's name can differ. The old name has no
// level, and no other pair's has changed.
pub spec fn Diary.is_renaming_of(self, before: Diary, from: Str, to: Str) -> Bool {
  identical(self, Diary { ..before, rounds: @rounds, levels: @levels })
    and @rounds == before.rounds.map(round => renamed(round, from, to))
    and @levels.ours == before.levels.ours
    and @levels.opponents.get(unicode.name_key(to)) is some(level)
    and before.is_starting_level(level, from, to)
    and every key: Text {
      if key != unicode.name_key(to) {
        @levels.opponents.get(key)
          == if key == unicode.name_key(from) { none } else { before.levels.opponents.get(key) }
      }
    }
}

// If the log has `to` already, this merges the two pairs.
pub fn Diary.rename_opponent(edit self, from: Str, to: Str) {
  claim @is_renaming_of(old self, from, to)
  claim @levels.of_opponent(to) == (old self).level_once_renamed(from, to)

  level = @level_once_renamed(from, to)
  _ = @levels.opponents.swap_remove(unicode.name_key(from))
  @set_opponent_level(to, level)
  for at, edit round in @rounds {
    invariant every done in 0..at { @rounds[done] == renamed((old @rounds)[done], from, to) }

    if round.is_against(from) or round.is_against(to) { round.opponent = to }
  }
}

// Whether a name has been renamed or merged, to or from `pair`, since the log was `earlier`. That
// changes every entry that has the name, so it doesn't count if one of them has kept it.
pub fn Diary.has_renamed(self, pair: Str, earlier: [Round]) -> Bool {
  names = Map.of(@rounds, round => (round.id, round.opponent))
  kept = Set.of(earlier.filter(was => names.get(was.id) == was.opponent).map(was => was.opponent))
  earlier.any(was => {
    not kept.has(was.opponent)
      and names.get(was.id) is some(now)
      and (is_same_name(was.opponent, pair) or is_same_name(now, pair))
  })
}

// Adds the round, or replaces the one that has its id.
pub fn Diary.put_round(edit self, round: Round) {
  claim @rounds.has(round)
  claim every i, other in old @rounds { other.id == round.id or @rounds[i] == other }
  claim if (old @rounds).any(other => other.id == round.id) {
    @rounds == (old @rounds).map(other => if other.id == round.id { round } else { other })
  } else {
    @rounds == old @rounds + [round]
  }

  @next_id = max(@next_id, round.id + 1)
  match @rounds.find_where(other => other.id == round.id) {
    some(at) => @rounds[at] = round
    none => @rounds.push(round)
  }
}

pub fn Diary.remove_round(edit self, id: Int) {
  claim identical(@rounds, (old @rounds).filter(round => round.id != id))

  @rounds.retain(round => round.id != id)
}

// Undoes the removal of a round. Meanwhile another tab may have restored a backup, in which a
// different round has this id, or merged the round's answers into a different argument.
pub fn Diary.restore_round(edit self, round: Round) {
  claim if (old @rounds).any(other => other.id == round.id) {
    identical(self, old self)
  } else {
    @rounds.last() is some(back)
      and @rounds == old @rounds + [back]
      and is_completed(round, back, @answers)
  }

  if @round(round.id) is not none { return }
  @put_round(completed(round, @answers))
}

fn completed(round: Round, answers: [Answer]) -> Round {
  claim is_completed(round, result, answers)

  answered = answers.filter(it => round.answer_ids.has(it.id)).map(it => it.argument_id)
  missing = answered.filter(id => not round.argument_ids.has(id))
  Round { ..round, argument_ids: round.argument_ids + missing }
}

// The round is as it was, but has also met the argument of each answer that it names.
spec fn is_completed(was: Round, now: Round, answers: [Answer]) -> Bool {
  now == Round { ..was, argument_ids: now.argument_ids } and every id: Int {
    now.argument_ids.has(id)
      == (was.argument_ids.has(id)
        or any answer in answers { answer.argument_id == id and was.answer_ids.has(answer.id) })
  }
}

// The ids that rounds and answers refer to, which may be of things that have gone.
fn Diary.ids_named(self) -> List<Int> {
  @rounds.flat_map(round => round.argument_ids + round.answer_ids)
    + @answers.map(answer => answer.argument_id)
}

pub fn Diary.has_ids_up_to(self, limit: Int) -> Bool {
  @next_id <= limit and @ids_named().all(id => id < limit)
}

// Each round is completed, nothing new will get an id that was named, and the rest is as it was.
pub spec fn Diary.is_mended(self, before: Diary) -> Bool {
  identical(self, Diary { ..before, rounds: @rounds, next_id: @next_id })
    and @rounds.size == before.rounds.size
    and (every at, was in before.rounds { is_completed(was, @rounds[at], @answers) })
    and (every round in before.rounds {
      (every id in round.argument_ids { id < @next_id })
        and every id in round.answer_ids { id < @next_id }
    })
    and every answer in @answers { answer.argument_id < @next_id }
}

pub fn Diary.mend(edit self) {
  claim @is_mended(old self)

  if @ids_named().max() is some(highest) { @next_id = max(@next_id, highest + 1) }
  @rounds = @rounds.map(round => completed(round, @answers))
}

// Returns the id of the argument with this title, which is added if there's none.
pub fn Diary.find_or_add_argument(edit self, title: Str) -> Int {
  claim @has_no_new_lookalikes(old self)
  claim any argument in @arguments { argument.id == result and is_typed_as(argument.title, title) }
  claim if (old self).argument_titled(title) is some(known) {
    result == known.id and identical(self, old self)
  } else {
    @arguments == old @arguments + [Argument { id: result, title: unicode.trim(title) }]
  }

  if @argument_titled(title) is some(known) { return known.id }
  id = @new_id()
  @arguments.push(Argument { id, title: unicode.trim(title) })
  id
}

// Returns the id that the argument has afterward, which is another's if that had the title already.
pub fn Diary.rename_argument(edit self, id: Int, title: Str) -> Int {
  claim if (old self).argument(id) is not none
      and (old self).argument_titled(title, renamed_id: id) is some(namesake) {
    result == namesake.id
  } else {
    result == id
  }

  claim if result != id { @is_merge_of(old self, id, result) }
  claim @has_no_new_lookalikes(old self)

  // A plain renaming changes that title, and nothing else.
  claim if result == id {
    identical(self, Diary { ..old self, arguments: @arguments })
      and @arguments == (old @arguments).map(argument => if argument.id == id {
        Argument { ..argument, title: unicode.trim(title) }
      } else {
        argument
      })
  }

  at = @arguments.find_where(argument => argument.id == id) else return id
  if @argument_titled(title, renamed_id: id) is some(namesake) and namesake.id != id {
    @merge_arguments(id, namesake.id)
    return namesake.id
  }

  @arguments[at].title = unicode.trim(title)
  id
}

// The argument `from` has gone, `into` has its rounds and its answers, and nothing else has
// changed.
pub spec fn Diary.is_merge_of(self, before: Diary, from: Int, into: Int) -> Bool {
  identical(@levels, before.levels)
    and @topics == before.topics
    and @arguments == before.arguments.filter(argument => argument.id != from)
    and (any argument in @arguments { argument.id == into })
    and @answers.size == before.answers.size
    and (every at, was in before.answers {
      argument_id = if was.argument_id == from { into } else { was.argument_id }
      @answers[at] == Answer { ..was, argument_id, title: @answers[at].title }
        and is_named_apart(at, before.answers, @answers, from, into)
    })
    and @rounds.size == before.rounds.size
    and every at, was in before.rounds { is_merged(was, @rounds[at], from, into) }
}

// An answer keeps its name, unless it comes from `from`, and `into` has one that looks like it.
// Then no other answer to either looks like its new name.
spec fn is_named_apart(at: Size, was: [Answer], now: [Answer], from: Int, into: Int) -> Bool {
  is_taken = any kept in was {
    kept.argument_id == into and look_alike(kept.title, was[at].title)
  }

  if was[at].argument_id != from or not is_taken { return now[at].title == was[at].title }

  every i, other in now {
    if i != at and (other.argument_id == from or other.argument_id == into) {
      not look_alike(other.title, now[at].title)
    }
  }
}

spec fn is_merged(was: Round, now: Round, from: Int, into: Int) -> Bool {
  now == Round { ..was, argument_ids: now.argument_ids }
    and now.argument_ids == was.argument_ids.map(id => if id == from { into } else { id })
}

fn Diary.merge_arguments(edit self, from: Int, into: Int) {
  require from != into and @arguments.any(argument => argument.id == into)
  claim @is_merge_of(old self, from, into)

  for at, edit round in @rounds {
    invariant every done in 0..at { is_merged((old @rounds)[done], @rounds[done], from, into) }

    round.argument_ids = round.argument_ids.map(id => if id == from { into } else { id })
  }

  @answers = named_apart(@answers, from, into)
  for edit answer in @answers {
    if answer.argument_id == from { answer.argument_id = into }
  }

  @remove_argument(from)
}

// Numbers each answer to `from` whose name looks like that of an answer to `into`.
fn named_apart(answers: [Answer], from: Int, into: Int) -> List<Answer> {
  claim result.size == answers.size and every at, was in answers {
    result[at] == Answer { ..was, title: result[at].title }
      and is_named_apart(at, answers, result, from, into)
  }

  var named: List<Answer> = copy answers
  for at, answer in answers {
    // The answers before this one are named apart, and the rest are untouched.
    invariant named.size == answers.size and every i, was in answers {
      named[i] == Answer { ..was, title: named[i].title }
        and if i < at { is_named_apart(i, answers, named, from, into) } else { named[i] == was }
    }

    if answer.argument_id == from
        and answers.any(it => it.argument_id == into and look_alike(it.title, answer.title)) {
      named[at].title = numbered(answer.title, named, from, into)
    }
  }

  named
}

// Adds the first number, from 2, that gives a name which no answer to either argument has.
fn numbered(title: Str, answers: [Answer], from: Int, into: Int) -> Text {
  claim every other in answers {
    if other.argument_id == from or other.argument_id == into {
      not look_alike(other.title, result)
    }
  }

  var number = 2
  loop {
    name = "{title} ({number})"
    is_taken = answers.any(it => {
      (it.argument_id == from or it.argument_id == into) and look_alike(it.title, name)
    })

    if not is_taken { return name }
    number += 1
  }
}

pub fn Diary.set_aside(edit self, id: Int, is_set_aside: Bool) {
  at = @arguments.find_where(argument => argument.id == id) else return
  @arguments[at].is_set_aside = is_set_aside
}

// Rounds keep the ids of what's removed, which then match nothing.
pub fn Diary.remove_argument(edit self, id: Int) {
  @arguments.retain(argument => argument.id != id)
  @answers.retain(answer => answer.argument_id != id)
}

pub fn Diary.add_answer(edit self, argument_id: Int, title: Str, text: Str) -> Int {
  id = @new_id()
  @answers.push(Answer { id, argument_id, title: unicode.trim(title), wording: Wording(text) })
  id
}

pub fn Diary.change_wording<E>(edit self, answer_id: Int, change: pure fn(edit Wording) fails E)
    fails E {
  at = @answers.find_where(answer => answer.id == answer_id) else return
  change(edit @answers[at].wording)
}

// `answer` is as it was shown. If another tab has changed it since, the number may mean a different
// version, so nothing is removed.
pub fn Diary.remove_version(edit self, answer: Answer, version: Size) {
  require 1 <= version <= answer.wording.latest()
  claim identical(self, Diary { ..old self, answers: @answers })
    and @answers.size == old @answers.size
  claim every at, was in old @answers {
    if was == answer {
      @answers[at] == Answer { ..was, wording: @answers[at].wording }
        and @answers[at].wording.is_without(version, was.wording)
    } else {
      @answers[at] == was
    }
  }

  at = @answers.find(answer) else return
  @answers[at].wording.withdraw(version)
}

pub fn Diary.remove_answer(edit self, id: Int) { @answers.retain(answer => answer.id != id) }

pub fn Diary.rename_answer(edit self, id: Int, title: Str) {
  at = @answers.find_where(answer => answer.id == id) else return
  @answers[at].title = unicode.trim(title)
}

// Ratings, chances and versions are worked out from these alone.
pub spec fn Diary.is_same_but_for_topics(self, before: Diary) -> Bool {
  identical(self, Diary { ..before, topics: @topics, next_id: @next_id })
}

// Adds the topic, or replaces the one that has its id.
pub fn Diary.put_topic(edit self, topic: Topic) {
  @next_id = max(@next_id, topic.id + 1)
  match @topics.find_where(other => other.id == topic.id) {
    some(at) => @topics[at] = topic
    none => @topics.push(topic)
  }
}

pub fn Diary.remove_topic(edit self, id: Int) {
  claim @is_same_but_for_topics(old self)
  claim @topics == (old @topics).filter(topic => topic.id != id)

  @topics.retain(topic => topic.id != id)
}
