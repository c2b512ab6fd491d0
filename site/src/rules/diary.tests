import json
import ./fixtures { march }
import ./met { choose }
import ./ranking
import ./record { Record }
import ./restoring
import ./round_draft { RoundDraft }
import ./season { Season }
import ./versions

// With so few names, steps often meet.
type Name = cost | safety | jobs
type Change = nothing | rename(Name, Name) | delete_argument(Name) | delete_answer(Name)
type Job = enter_round(Name, Name) | edit_unchanged(u8) | delete_and_undo(u8)

// One tab begins the job, another makes the change, and then the first finishes.
type Steps = List<(Job, Change)> where it.size <= 16

fn make(change: Change, edit diary: Diary) {
  match change {
    :nothing => return
    :rename(name, to) => _ = diary.rename_argument(id_of(name, diary) else return, to.name)
    :delete_argument(name) => diary.remove_argument(id_of(name, diary) else return)
    :delete_answer(name) => {
      answers = diary.answers_to(id_of(name, diary) else return)
      diary.remove_answer(answers.first()?.id else return)
    }
  }
}

fn id_of(name: Name, diary: Diary) -> Int? { diary.argument_titled(name.name)?.id }

// Every known answer is ticked, and one is typed.
fn filled_in(titles: [Text], diary: Diary) -> RoundDraft {
  var all_met = choose(titles, none, [], diary)
  for edit met in all_met {
    met.new_answer = "Reply to {met.title}"
    if met.known_id(diary) is some(id) { met.answer_ids = diary.answers_to(id).map(it => it.id) }
  }

  RoundDraft { day: march(5), opponent: "Oak", side: :pro, outcome: :lost, met: all_met }
}

fn records(diary: Diary) -> List<Record> {
  season = Season(diary.rounds, diary.levels)
  diary.arguments.map(argument => ranking.Standing.of(argument, season).record)
    + diary.answers.flat_map(answer => versions.of_answer(answer, season)).map(it => it.record())
}

fn enter_round(titles: [Text], meanwhile: Change, edit diary: Diary) {
  draft = filled_in(titles, diary)
  entered = diary.arguments.filter(argument => titles.has(argument.title))
  make(meanwhile, edit diary)
  if entered.any(argument => not diary.arguments.has(argument)) {
    expect draft.save(edit diary, march(5)) fails :stale_argument
    return
  }

  round = draft.save(edit diary, march(5))
  charged = diary.arguments.filter(it => round.argument_ids.has(it.id)).map(it => it.title)
  expect Set.of(charged) == Set.of(titles)
}

fn edit_unchanged(round: Round, meanwhile: Change, edit diary: Diary) {
  draft = RoundDraft.editing(round, diary)
  shown = diary.arguments.filter(argument => round.argument_ids.has(argument.id))
  make(meanwhile, edit diary)
  before = records(diary)
  if shown.all(argument => diary.arguments.has(argument)) {
    _ = draft.save(edit diary, march(5))
  } else {
    expect draft.save(edit diary, march(5)) fails :stale_argument | :stale
  }

  expect records(diary) == before
}

fn picked(pick: u8, diary: Diary) -> Round { diary.rounds[pick % diary.rounds.size] }

test "whatever another tab does meanwhile, a round counts for just what the log shows" (
  steps: Steps,
) {
  var diary = Diary()
  enter_round(["cost", "safety"], :nothing, edit diary)
  for (job, meanwhile) in steps {
    match job {
      :enter_round(first, second) => enter_round([first.name, second.name], meanwhile, edit diary)
      :edit_unchanged(pick) => edit_unchanged(picked(pick, diary), meanwhile, edit diary)
      :delete_and_undo(pick) => {
        round = picked(pick, diary)
        diary.remove_round(round.id)
        make(meanwhile, edit diary)
        diary.undo_removal(round)
      }
    }

    // Its backup would restore just as it is.
    expect restoring.accept(json.decode<Diary>(json.encode(diary))) == diary
    expect Set.of(diary.arguments.map(argument => argument.title)).size == diary.arguments.size
    for answer in diary.answers {
      expect diary.argument(answer.argument_id) is not none
      expect diary.answer_titled(answer.argument_id, answer.title) == answer
      used_in = diary.rounds.filter(round => round.answer_ids.has(answer.id))
      expect used_in.all(round => round.argument_ids.has(answer.argument_id))
    }
  }
}

test "whatever names are typed, the backup restores" (names: List<(Text, Bool)>) {
  var diary = Diary()
  for (name, is_renaming) in names {
    for typed in [name, " {unicode.upper(name)}\u{a0}"] {
      if is_renaming and diary.arguments.first() is some(first) {
        _ = diary.rename_argument(copy first.id, typed)
      } else {
        _ = filled_in([typed, unicode.lower(typed)], diary).save(edit diary, march(5))
      }
    }
  }

  expect restoring.accept(json.decode<Diary>(json.encode(diary))) == diary
}
