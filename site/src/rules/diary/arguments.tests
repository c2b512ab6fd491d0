import ../fixtures { march, round_on }
import ../ranking { Standing }
import ../season { Debate, Season }
import ../versions

// Cost and Price each have an answer called Levy, and both were met on March 12.
fn with_duplicate() -> Diary {
  var diary = Diary()
  (cost, price) = (diary.find_or_add_argument("Cost"), diary.find_or_add_argument("Price"))
  (first, second) = (diary.add_answer(cost, "Levy", "a"), diary.add_answer(price, "Levy", "b"))
  diary.change_wording(second, it => it.rewrite(march(13), "c"))
  diary.put_round(round_on(11, "Oak", :lost, met: [cost], used: [first]))
  diary.put_round(round_on(12, "Elm", :won, met: [price, cost], used: [first, second]))
  diary.put_round(round_on(13, "Oak", :lost, met: [price], used: [second]))
  diary
}

fn days(debates: [Debate]) -> List<Int> { debates.map(debate => debate.rated.round.id) }

fn days_by_argument(diary: Diary) -> List<List<Int>> {
  season = Season(diary.rounds, diary.levels)
  diary.arguments.map(argument => days(Standing.of(argument, season).debates))
}

test "a merge either way counts a shared round once, and keeps answers of one name apart" {
  var diary = with_duplicate()
  (id, title) = each((1, "price"), (2, "cost"))
  kept = diary.rename_argument(id, title)
  expect days_by_argument(diary) == [[11, 12, 13]]

  season = Season(diary.rounds, diary.levels)
  all = diary.answers_to(kept).flat_map(answer => versions.of_answer(answer, season))
  expect all.map(version => version.text) == ["a", "b", "c"]
  expect all.map(version => days(version.debates)) == [[11, 12], [12], [13]]
}

test "an argument that another tab has just deleted gives its rounds to nobody" {
  var diary = with_duplicate()
  diary.remove_argument(2)
  _ = diary.rename_argument(2, "Cost")
  expect days_by_argument(diary) == [[11, 12]]
}

// The answers to "Cost", once "Price" is merged into it. "Jobs" has an answer that's in nobody's
// way.
fn merged_titles(kept: [Str], moved: [Str]) -> List<Text> {
  var diary = Diary()
  for (argument, titles) in [("Cost", kept), ("Price", moved), ("Jobs", ["Levy (2)"][..])] {
    id = diary.find_or_add_argument(argument)
    for title in titles { _ = diary.add_answer(id, title, "") }
  }

  cost =
    diary.rename_argument(diary.argument_titled("Price")?.id else panic("it was added"), "Cost")
  diary.answers_to(cost).map(answer => answer.title)
}

test merged_titles {
  ["Levy"], ["Fares", "LEVY"]                => ["Levy", "Fares", "LEVY (2)"]
  ["Levy", "levy (2)", "Levy (4)"], ["Levy"] => ["Levy", "levy (2)", "Levy (4)", "Levy (3)"]
  ["Levy"], ["Levy", "Levy (2)"]             => ["Levy", "Levy (3)", "Levy (2)"]
  ["It's so"], ["It’s  so"]                  => ["It's so", "It’s  so (2)"]
  ["Levy"], ["Levy", "Levy"]                 => ["Levy", "Levy (2)", "Levy (3)"]
  ["Levy", "Levy (2)"], ["Levy", "Levy (2)"] => ["Levy", "Levy (2)", "Levy (3)", "Levy (2) (2)"]
}
