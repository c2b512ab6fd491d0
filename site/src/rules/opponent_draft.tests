import json
import ./fixtures { march, round_on }
import ./opponents { Opponent }
import ./restoring
import ./round { Outcome }
import ./season { Season }

test "a rename is noticed on saving, even if the form hasn't heard of it yet" {
  var diary = Diary()
  for (day, name) in [(1, "Oak"), (2, "oak"), (3, "Elm")] {
    diary.put_round(round_on(day, name, :won))
  }

  draft = OpponentDraft { ..OpponentDraft.editing("Oak", diary), name: "Oakwood" }
  (from, to) = each(("Oak", "Ash"), ("Oak", "Oak"), ("Oak", "Elm"), ("Elm", "Oak"))
  diary.rename_opponent(from, to)
  expect draft.save(edit diary) fails :stale
}

// With so few names, pairs often meet again.
type Name = oak | elm | yew | ash
type Entries = List<(Name, Bool, Outcome, u8, Level)> where it.size <= 12

fn listed(diary: Diary) -> List<Opponent> {
  opponents.of_season(Season(diary.rounds, diary.levels))
}

test "Ratings changes only in a name, unless the form warned of a merge" (
  entries: Entries,
  from: Name,
  to: Name,
) {
  var before = Diary()
  for id, (name, is_loud, outcome, day, level) in entries {
    opponent: Text = if outcome == :bye {
      ""
    } else if is_loud {
      name.name.upper_ascii()
    } else {
      name.name
    }

    before.put_round(Round { id, day: march(day % 3 + 1), opponent, outcome })
    before.set_opponent_level(name.name, level)
  }

  if not before.has_opponent(from.name) { return }
  draft = OpponentDraft { ..OpponentDraft.editing(from.name, before), name: " {to.name} " }
  var after = copy before
  draft.save(edit after)
  expect restoring.accept(json.decode<Diary>(json.encode(after))) == after

  if draft.merged_level(before) is not none { return }
  expect listed(after) == listed(before).map(pair => {
    if pair.name.lower_ascii() == from.name { Opponent { ..pair, name: to.name } } else { pair }
  })
}
