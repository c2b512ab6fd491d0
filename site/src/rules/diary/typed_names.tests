import json
import ../answer_draft { AnswerDraft }
import ../fixtures { march, round_on }
import ../met { choose }
import ../opponent_draft { OpponentDraft }
import ../opponents
import ../round_draft { RoundDraft }
import ../season { Season }

// Each is one of two names, as some keyboard might type it.
type Spelling = (Bool, u8, u8, u8)

fn spelled(spelling: Spelling) -> Text {
  (is_first, space, apostrophe, quotes) = spelling
  gap = [" ", "  ", "\u{a0}", " \u{2009}\t"][space % 4]
  (open, close) = [(`"`, `"`), ("“", "”"), ("„", "“")][quotes % 3]
  "{if is_first { "We" } else { "They" }}{gap}won{["'", "’", "‘"][apostrophe % 3]}t {open}pay{close}"
}

type Typing = round | edited_round | pair | argument | renamed_argument | answer | renamed_answer
type Typings = List<(Typing, u8, Spelling, Spelling)> where it.size <= 16

// A form may refuse the name.
fn type_in(typing: Typing, pick: u8, name: Text, another: Text, edit diary: Diary) {
  round = picked(pick, diary)
  argument = copy diary.arguments[pick % diary.arguments.size]
  answer = copy diary.answers[pick % diary.answers.size]
  match typing {
    :round => {
      var all_met = choose([name, another], none, [], diary)
      for edit met in all_met { met.new_answer = another }
      draft = RoundDraft { ..filled_in([], diary), opponent: name, met: all_met }
      _ = draft.save(edit diary, march(5))
    }
    :edited_round => _ =
      RoundDraft { ..RoundDraft.editing(round, diary), opponent: name }.save(edit diary, march(5))
    :pair => OpponentDraft { ..OpponentDraft.editing(round.opponent, diary), name }.save(edit diary)
    :argument => _ = diary.find_or_add_argument(name)
    :renamed_argument => _ = diary.rename_argument(argument.id, name)
    :answer => AnswerDraft { argument_id: argument.id, title: name }.save(
      edit diary
    ) catch :title_taken {}
    :renamed_answer => AnswerDraft { ..AnswerDraft.correcting(answer, 0), title: name }.save(
      edit diary
    ) catch :title_taken {}
  }
}

fn has_each_name_once(names: [Text]) -> Bool {
  ["We", "They"].all(
    start => names.count(name => name.starts_with(start) and not name.ends_with(")")) <= 1
  )
}

test "wherever and however a name is typed, no pair, argument or answer has it twice" (
  typings: Typings,
) {
  var diary = Diary()
  enter_round(["cost", "safety"], :nothing, edit diary)
  for (typing, pick, name, another) in typings {
    type_in(typing, pick, spelled(name), spelled(another), edit diary)
    pairs = opponents.of_season(Season(diary.rounds, diary.levels))
    expect has_each_name_once(pairs.map(pair => pair.name))
    expect has_each_name_once(diary.arguments.map(argument => argument.title))
    for argument in diary.arguments {
      expect has_each_name_once(diary.answers_to(argument.id).map(answer => answer.title))
    }
  }
}

// Each name is there with a straight apostrophe and then with a curly one, as an older page
// allowed.
fn with_lookalikes() -> Diary {
  var diary = Diary()
  for title in ["A's b", "A*s b"] { _ = diary.find_or_add_argument(title) }
  for title in ["A's b", "A*s b"] { _ = diary.add_answer(1, title, "") }
  diary.put_round(round_on(5, "A*s b", :we_forfeited))
  diary.put_round(round_on(7, "A*s b", :lost))
  diary.put_round(round_on(6, "A's b", :lost))
  json.decode<Diary>(json.encode(diary).replace("*", "’"))
}

test "of two names that look alike, a name means the one that it's typed like, or else the older" {
  var diary = with_lookalikes()
  (typed, argument_id, answer_id, pair) =
    each(("a's B", 1, 3, "a's B"), ("a’s B", 2, 4, "a’s B"), ("a’s  B", 1, 3, "A's b"))
  expect diary.find_or_add_argument(typed) == argument_id
  expect choose([typed], none, [], diary)[0].argument_id == argument_id

  var draft = RoundDraft { ..filled_in(["A's b"], diary), opponent: typed }
  (draft.met[0].answer_ids, draft.met[0].new_answer) = ([], typed)
  round = draft.save(edit diary, march(9))
  expect (round.opponent, round.answer_ids) == (pair, [answer_id])
}

test "both of two names that look alike can still be met, edited and rewritten" {
  var diary = with_lookalikes()
  expect choose(["A's b", "A’s b", "A‘s b"], none, [], diary).map(it => it.argument_id) == [1, 2]
  for round in with_lookalikes().rounds {
    _ = RoundDraft.editing(round, diary).save(edit diary, march(9))
  }

  for answer in with_lookalikes().answers { AnswerDraft.correcting(answer, 0).save(edit diary) }
  expect diary == with_lookalikes()
}

test "a name that nothing else looks like can be respelled" {
  var diary = Diary()
  _ = diary.add_answer(diary.find_or_add_argument("A  b"), "A  b", "")
  diary.set_opponent_level("A  b", :elite)
  diary.put_round(round_on(5, "A  b", :lost))
  _ = diary.rename_argument(1, "A b")
  AnswerDraft { ..AnswerDraft.correcting(diary.answers[0], 0), title: "A b" }.save(edit diary)
  if each(true, false) {
    draft = OpponentDraft { ..OpponentDraft.editing("A  b", diary), name: "A b" }
    expect draft.merged_level(diary) is none
    draft.save(edit diary)
  } else {
    draft = RoundDraft { ..RoundDraft.editing(diary.rounds[0], diary), opponent: "A b" }
    _ = draft.save(edit diary, march(5))
  }

  expect [diary.arguments[0].title, diary.answers[0].title, diary.rounds[0].opponent].all(
    it => it == "A b"
  )
  expect diary.levels.of_opponent("A b") == :elite
}
