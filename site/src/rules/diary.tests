import json
import ./answer_draft { AnswerDraft }
import ./fixtures { march, round_on }
import ./opponent_draft { OpponentDraft }
import ./opponents
import ./round { Outcome, Stage }
import ./met { choose }
import ./ranking
import ./record { Record }
import ./restoring
import ./round_draft { RoundDraft }
import ./season { Season }
import ./versions

// With so few names, steps often meet.
type Name = cost | safety | jobs
type Change = nothing | rename(Name, Name) | delete_argument(Name) | delete_answer(Name)
type Job = enter_round(Name, Name) | edit_unchanged(u8) | delete_and_undo(u8)

// One tab begins the job, another makes the change, and then the first finishes.
type Steps = List<(Job, Change)> where it.size <= 16

fn make(change: Change, edit diary: Diary) {
  match change {
    :nothing => return
    :rename(name, to) => _ = diary.rename_argument(id_of(name, diary) else return, to.name)
    :delete_argument(name) => diary.remove_argument(id_of(name, diary) else return)
    :delete_answer(name) => {
      answers = diary.answers_to(id_of(name, diary) else return)
      diary.remove_answer(answers.first()?.id else return)
    }
  }
}

fn id_of(name: Name, diary: Diary) -> Int? { diary.argument_titled(name.name)?.id }

// Every known answer is ticked, and one is typed.
fn filled_in(titles: [Text], diary: Diary) -> RoundDraft {
  var all_met = choose(titles, none, [], diary)
  for edit met in all_met {
    met.new_answer = "Reply to {met.title}"
    if met.known_id(diary) is some(id) { met.answer_ids = diary.answers_to(id).map(it => it.id) }
  }

  RoundDraft { day: march(5), opponent: "Oak", side: :pro, outcome: :lost, met: all_met }
}

fn records(diary: Diary) -> List<Record> {
  season = Season(diary.rounds, diary.levels)
  diary.arguments.map(argument => ranking.Standing.of(argument, season).record)
    + diary.answers.flat_map(answer => versions.of_answer(answer, season)).map(it => it.record())
}

fn enter_round(titles: [Text], meanwhile: Change, edit diary: Diary) {
  draft = filled_in(titles, diary)
  entered = diary.arguments.filter(argument => titles.has(argument.title))
  make(meanwhile, edit diary)
  if entered.any(argument => not diary.arguments.has(argument)) {
    expect draft.save(edit diary, march(5)) fails :stale_argument
    return
  }

  round = draft.save(edit diary, march(5))
  charged = diary.arguments.filter(it => round.argument_ids.has(it.id)).map(it => it.title)
  expect Set.of(charged) == Set.of(titles)
}

fn edit_unchanged(round: Round, meanwhile: Change, edit diary: Diary) {
  draft = RoundDraft.editing(round, diary)
  shown = diary.arguments.filter(argument => round.argument_ids.has(argument.id))
  make(meanwhile, edit diary)
  before = records(diary)
  if shown.all(argument => diary.arguments.has(argument)) {
    _ = draft.save(edit diary, march(5))
  } else {
    expect draft.save(edit diary, march(5)) fails :stale_argument | :stale_round
  }

  expect records(diary) == before
}

fn picked(pick: u8, diary: Diary) -> Round { diary.rounds[pick % diary.rounds.size] }

test "whatever another tab does meanwhile, a round counts for just what the log shows" (
  steps: Steps,
) {
  var diary = Diary()
  enter_round(["cost", "safety"], :nothing, edit diary)
  for (job, meanwhile) in steps {
    match job {
      :enter_round(first, second) => enter_round([first.name, second.name], meanwhile, edit diary)
      :edit_unchanged(pick) => edit_unchanged(picked(pick, diary), meanwhile, edit diary)
      :delete_and_undo(pick) => {
        round = picked(pick, diary)
        diary.remove_round(round.id)
        make(meanwhile, edit diary)
        diary.restore_round(round)
      }
    }

    // Its backup would restore just as it is.
    expect restoring.accept(json.decode<Diary>(json.encode(diary))) == diary
    expect Set.of(diary.arguments.map(argument => argument.title)).size == diary.arguments.size
    for answer in diary.answers {
      expect diary.argument(answer.argument_id) is not none
      expect diary.answer_titled(answer.argument_id, answer.title) == answer
      used_in = diary.rounds.filter(round => round.answer_ids.has(answer.id))
      expect used_in.all(round => round.argument_ids.has(answer.argument_id))
    }
  }
}

test "whatever names are typed, the backup restores" (names: List<(Text, Bool)>) {
  var diary = Diary()
  for (name, is_renaming) in names {
    for typed in [name, " {unicode.upper(name)}\u{a0}"] {
      if is_renaming and diary.arguments.first() is some(first) {
        _ = diary.rename_argument(copy first.id, typed)
      } else {
        _ = filled_in([typed, unicode.lower(typed)], diary).save(edit diary, march(5))
      }
    }
  }

  expect restoring.accept(json.decode<Diary>(json.encode(diary))) == diary
}

fn opponents_in(diary: Diary) -> List<Text> { diary.rounds.map(round => round.opponent) }

test "a renamed pair keeps its level and all its entries, and its old name is forgotten" {
  var diary = Diary()
  diary.set_opponent_level("Oak", :elite)
  diary.set_opponent_level("Ash", :strong)
  diary.put_round(round_on(1, "Oak", :lost))
  diary.put_round(round_on(2, "Elm", :won))
  diary.put_round(round_on(3, "OAK", :we_forfeited))
  diary.rename_opponent("Oak", "Oakwood")
  diary.rename_opponent("Elm", "Ash")
  expect opponents_in(diary) == ["Oakwood", "Ash", "Oakwood"]
  expect ["Oakwood", "Oak", "Ash"].map(name => diary.levels.of_opponent(name))
    == [:elite, :average, :average]
}

test "merged pairs start from the level of the one debated first: by day, stage, then as logged" {
  // "Oak" is logged first, in Round 2 of March 5.
  (day, stage, outcome, level): (Int, Stage, Outcome, Level) = each(
    (4, :final, :won, :novice),
    (5, :round_1, :won, :novice),
    (5, :round_2, :won, :elite),
    (6, :round_1, :won, :elite),
    (4, :round_1, :they_forfeited, :elite),
    (4, :round_1, :we_forfeited, :elite),
  )
  var diary = Diary()
  diary.set_opponent_level("Oak", :elite)
  diary.set_opponent_level("Yew", :novice)
  diary.put_round(Round { id: 1, day: march(5), stage: :round_2, opponent: "Oak", outcome: :lost })
  diary.put_round(Round { id: 2, day: march(day), stage, opponent: "Yew", outcome })
  diary.put_round(round_on(9, "Yew", :won))
  (from, to) = each(("Oak", "YEW"), ("Yew", "oak"))
  diary.rename_opponent(from, to)
  expect opponents_in(diary) == [to, to, to]
  expect (diary.levels.of_opponent(to), diary.levels.of_opponent(from)) == (level, :average)
}

test "naming a pair that a backup left blank gives the name to no bye" {
  var diary = Diary()
  diary.put_round(round_on(1, "", :bye))
  diary.put_round(round_on(2, "", :lost))
  diary.rename_opponent("", "Oak")
  expect opponents_in(diary) == ["", "Oak"]
}

// Each is one of two names, as some keyboard might type it.
type Spelling = (Bool, u8, u8, u8)

fn spelled(spelling: Spelling) -> Text {
  (is_first, space, apostrophe, quotes) = spelling
  gap = [" ", "  ", "\u{a0}", " \u{2009}\t"][space % 4]
  (open, close) = [(`"`, `"`), ("“", "”"), ("„", "“")][quotes % 3]
  "{if is_first { "We" } else { "They" }}{gap}won{["'", "’", "‘"][apostrophe % 3]}t {open}pay{close}"
}

type Typing = round | edited_round | pair | argument | renamed_argument | answer | renamed_answer
type Typings = List<(Typing, u8, Spelling, Spelling)> where it.size <= 16

// A form may refuse the name.
fn type_in(typing: Typing, pick: u8, name: Text, another: Text, edit diary: Diary) {
  round = picked(pick, diary)
  argument = copy diary.arguments[pick % diary.arguments.size]
  answer = copy diary.answers[pick % diary.answers.size]
  match typing {
    :round => {
      var all_met = choose([name, another], none, [], diary)
      for edit met in all_met { met.new_answer = another }
      draft = RoundDraft { ..filled_in([], diary), opponent: name, met: all_met }
      _ = draft.save(edit diary, march(5))
    }
    :edited_round => _ =
      RoundDraft { ..RoundDraft.editing(round, diary), opponent: name }.save(edit diary, march(5))
    :pair => OpponentDraft { ..OpponentDraft.editing(round.opponent, diary), name }.save(edit diary)
    :argument => _ = diary.find_or_add_argument(name)
    :renamed_argument => _ = diary.rename_argument(argument.id, name)
    :answer => AnswerDraft { argument_id: argument.id, title: name }.save(
      edit diary
    ) catch :title_taken {}
    :renamed_answer => AnswerDraft { ..AnswerDraft.correcting(answer, 0), title: name }.save(
      edit diary
    ) catch :title_taken {}
  }
}

fn has_each_name_once(names: [Text]) -> Bool {
  ["We", "They"].all(
    start => names.count(name => name.starts_with(start) and not name.ends_with(")")) <= 1
  )
}

test "wherever and however a name is typed, no pair, argument or answer has it twice" (
  typings: Typings,
) {
  var diary = Diary()
  enter_round(["cost", "safety"], :nothing, edit diary)
  for (typing, pick, name, another) in typings {
    type_in(typing, pick, spelled(name), spelled(another), edit diary)
    pairs = opponents.of_season(Season(diary.rounds, diary.levels))
    expect has_each_name_once(pairs.map(pair => pair.name))
    expect has_each_name_once(diary.arguments.map(argument => argument.title))
    for argument in diary.arguments {
      expect has_each_name_once(diary.answers_to(argument.id).map(answer => answer.title))
    }
  }
}

// Each name is there with a straight apostrophe and then with a curly one, as an older page
// allowed.
fn with_lookalikes() -> Diary {
  var diary = Diary()
  for title in ["A's b", "A*s b"] { _ = diary.find_or_add_argument(title) }
  for title in ["A's b", "A*s b"] { _ = diary.add_answer(1, title, "") }
  diary.put_round(round_on(5, "A*s b", :we_forfeited))
  diary.put_round(round_on(7, "A*s b", :lost))
  diary.put_round(round_on(6, "A's b", :lost))
  json.decode<Diary>(json.encode(diary).replace("*", "’"))
}

test "of two names that look alike, a name means the one that it's typed like, or else the older" {
  var diary = with_lookalikes()
  (typed, argument_id, answer_id, pair) =
    each(("a's B", 1, 3, "a's B"), ("a’s B", 2, 4, "a’s B"), ("a’s  B", 1, 3, "A's b"))
  expect diary.find_or_add_argument(typed) == argument_id
  expect choose([typed], none, [], diary)[0].argument_id == argument_id

  var draft = RoundDraft { ..filled_in(["A's b"], diary), opponent: typed }
  (draft.met[0].answer_ids, draft.met[0].new_answer) = ([], typed)
  round = draft.save(edit diary, march(9))
  expect (round.opponent, round.answer_ids) == (pair, [answer_id])
}

test "both of two names that look alike can still be met, edited and rewritten" {
  var diary = with_lookalikes()
  expect choose(["A's b", "A’s b", "A‘s b"], none, [], diary).map(it => it.argument_id) == [1, 2]
  for round in with_lookalikes().rounds {
    _ = RoundDraft.editing(round, diary).save(edit diary, march(9))
  }

  for answer in with_lookalikes().answers { AnswerDraft.correcting(answer, 0).save(edit diary) }
  expect diary == with_lookalikes()
}

test "a name that nothing else looks like can be respelled" {
  var diary = Diary()
  _ = diary.add_answer(diary.find_or_add_argument("A  b"), "A  b", "")
  diary.set_opponent_level("A  b", :elite)
  diary.put_round(round_on(5, "A  b", :lost))
  _ = diary.rename_argument(1, "A b")
  AnswerDraft { ..AnswerDraft.correcting(diary.answers[0], 0), title: "A b" }.save(edit diary)
  if each(true, false) {
    draft = OpponentDraft { ..OpponentDraft.editing("A  b", diary), name: "A b" }
    expect draft.merged_level(diary) is none
    draft.save(edit diary)
  } else {
    draft = RoundDraft { ..RoundDraft.editing(diary.rounds[0], diary), opponent: "A b" }
    _ = draft.save(edit diary, march(5))
  }

  expect [diary.arguments[0].title, diary.answers[0].title, diary.rounds[0].opponent].all(
    it => it == "A b"
  )
  expect diary.levels.of_opponent("A b") == :elite
}
