import ./fixtures { march }

fn rewritten_twice() -> Wording {
  var wording = Wording("first")
  wording.rewrite(march(10), "second")
  wording.rewrite(march(20), "third")
  wording
}

fn texts_on(wording: Wording, days: [Int]) -> List<Text> {
  days.map(day => wording.text_of(wording.version_on(march(day))))
}

test "a rewrite takes over on its first day" {
  expect texts_on(rewritten_twice(), [9, 10, 19, 20]) == ["first", "second", "second", "third"]
}

test "two versions can't begin on one day, or out of order" {
  var wording = rewritten_twice()
  expect wording.rewrite(march(20), "fourth") fails :not_after(_)
  expect wording.rewrite(march(15), "fourth") fails :not_after(_)
  expect wording.correct_first_day(1, march(20)) fails :not_before(_)
  expect wording.correct_first_day(2, march(10)) fails :not_after(_)
  expect wording == rewritten_twice()
}

test "a version's text and first day can be corrected" {
  var wording = rewritten_twice()
  wording.correct_first_day(1, march(5))
  wording.correct_text(0, "1st")
  wording.correct_text(1, "2nd")
  expect texts_on(wording, [4, 5, 20]) == ["1st", "2nd", "third"]
}

test "a withdrawn version gives its days to the one before" {
  var wording = rewritten_twice()
  wording.withdraw(1)
  expect texts_on(wording, [10, 19, 20]) == ["first", "first", "third"]
}

test "a period has the versions that were in use on its days, and the last rewrite after its first" {
  var wording = Wording("a")
  for day in [10, 20] { wording.rewrite(march(day), "{day}") }
  (first, end, used, rewrite): (Int?, Int?, List<Size>, Size?) = each(
    (none, none, [0, 1, 2], 2),
    (none, 10, [0], none),
    (9, 11, [0, 1], 1),
    (10, 20, [1], none),
    (10, 21, [1, 2], 2),
    (11, 19, [1], none),
    (20, none, [2], none),
  )
  period = Period {
    scope: :topic(1),
    name: "Buses",
    first_day: first.map(march),
    end: end.map(march),
  }

  expect [0, 1, 2].filter(version => wording.is_used_in(version, period)) == used
  expect wording.last_version_in(period) == used.last()
  expect wording.last_rewrite_in(period) == rewrite
}
