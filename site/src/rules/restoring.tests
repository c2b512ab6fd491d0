import json
import ./fixtures { march, round_on }

fn with_next_id(next_id: Int) -> Diary {
  json.decode<Diary>(json.encode(Diary()).replace(`"next_id":1`, "\"next_id\":{next_id}"))
}

test "a backup needs room for many more ids, and not just for one" {
  expect accept(with_next_id(max_id)) succeeds
  expect accept(with_next_id(each(max_id + 1, Int.max_value() - 1))) fails :out_of_ids

  var diary = Diary()
  diary.put_round(round_on(5, "Oak", :lost, used: [Int.max_value()]))
  expect accept(diary) fails :out_of_ids
}

test "two answers of one name are accepted, since a merge once left those" {
  var diary = Diary()
  cost = diary.find_or_add_argument("Cost")
  for text in ["a", "b"] { _ = diary.add_answer(cost, "Pays back", text) }
  expect accept(diary) == diary
}
