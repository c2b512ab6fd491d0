import json
import ./fixtures { march }
import ./restoring

fn two_topics() -> Diary {
  var diary = Diary()
  TopicDraft { name: " Buses ", first_day: march(1) }.save(edit diary)
  TopicDraft { name: "Housing", first_day: march(10) }.save(edit diary)
  diary
}

test "a topic needs a name and a first day of its own" {
  housing = two_topics().topics[1]
  (name, first_day, problem): (Str, Date?, Problem) = each(
    (" \u{a0}", march(20), :fault(:no_name)),
    ("", none, :fault(:no_name)),
    ("Water", none, :no_day),
    ("housing ", march(20), :fault(:name_taken(housing))),
    ("Water", march(10), :fault(:day_taken(housing))),
    ("earlier", march(20), :fault(:reserved_name)),
    (" WHOLE season", march(20), :fault(:reserved_name)),
  )
  var diary = two_topics()
  TopicDraft { name, first_day }.save(edit diary) catch refusal {
    expect refusal == problem and diary == two_topics()
    return
  }

  panic("it was saved")
}

test "a topic can keep its own name or day, and be moved past another" {
  var diary = two_topics()
  TopicDraft { ..TopicDraft.editing(diary.topics[0]), name: "BUSES" }.save(edit diary)
  TopicDraft { ..TopicDraft.editing(diary.topics[0]), first_day: march(20) }.save(edit diary)
  expect diary.topics[0] == Topic { id: 1, name: "BUSES", first_day: march(20) }
}

test "an edit doesn't bring back a topic that another tab has deleted" {
  var diary = two_topics()
  draft = TopicDraft.editing(diary.topics[0])
  diary.remove_topic(1)
  expect draft.save(edit diary) fails :stale
}

test "whatever topics are entered, the backup restores" (entries: List<(Text, u8, Bool)>) {
  var diary = two_topics()
  for (name, day, is_edit) in entries {
    for typed in [name, " {unicode.upper(name)}\u{a0}"] {
      original = if is_edit { diary.topics.get(day % 3) } else { none }
      draft = TopicDraft { original, name: typed, first_day: march(day % 31 + 1) }
      draft.save(edit diary) catch _ { continue }
    }
  }

  expect restoring.accept(json.decode<Diary>(json.encode(diary))) == diary
}
