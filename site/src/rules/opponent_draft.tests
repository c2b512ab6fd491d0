import ./fixtures { round_on }

test "a rename is noticed on saving, even if the form hasn't heard of it yet" {
  var diary = Diary()
  for (day, name) in [(1, "Oak"), (2, "oak"), (3, "Elm")] {
    diary.put_round(round_on(day, name, :won))
  }

  draft = OpponentDraft { ..OpponentDraft.editing("Oak", diary), name: "Oakwood" }
  (from, to) = each(("Oak", "Ash"), ("Oak", "Oak"), ("Oak", "Elm"), ("Elm", "Oak"))
  diary.rename_opponent(from, to)
  expect draft.save(edit diary) fails :stale_pair
}
