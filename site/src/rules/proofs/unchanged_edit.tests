import json
import ../fixtures { march, round_on }

test "an unchanged edit doesn't bring back what's been deleted" {
  var diary = Diary()
  (cost, safety) = (diary.find_or_add_argument("Cost"), diary.find_or_add_argument("Safety"))
  (levy, lights) = (diary.add_answer(cost, "Levy", ""), diary.add_answer(safety, "Lights", ""))
  round = round_on(9, "Oak", :lost, met: [safety, cost], used: [lights, levy])
  diary.put_round(round)
  diary.remove_argument(safety)
  after = resaved(diary, round, march(9))
  expect after.rounds == [round_on(9, "Oak", :lost, met: [cost], used: [levy])]
  expect after.arguments == diary.arguments and after.answers == diary.answers
}

test "an unchanged edit keeps to its own argument, if a backup has two of one name" {
  var source = Diary()
  _ = source.find_or_add_argument("Cost")
  round = round_on(9, "Oak", :lost, met: [source.find_or_add_argument("Safety")])
  source.put_round(round)
  diary = json.decode<Diary>(json.encode(source).replace("Safety", "COST"))
  expect resaved(diary, round, march(9)) == diary
}
