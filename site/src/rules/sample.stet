// A made-up season, to show what the page does. Its first tournament is on the motion that school
// meals should be free, and the rest are on the same for public transit.
import time { Date }
import ./diary { Diary }
import ./elo { Level }
import ./round { Outcome, Round, Side, Stage }
import ./topics { Topic }

table Rival | label: Str      | level: Level {
  ashby     | "Ashby Prep KL" | :elite
  marlow    | "Marlow DV"     | :elite
  kings     | "Kingsway OT"   | :strong
  north     | "Northgate RS"  | :average
  lake      | "Lakeside CM"   | :average
  river     | "Riverton BH"   | :developing
  hill      | "Hillcrest AN"  | :developing
  fair      | "Fairview JP"   | :novice
}

table Point | title: Str              | answer: Str            | text: Str {
  budget    | "Budget hole"           | "It pays for itself"   | "Free transit grows the economy, so the city will get the money back in taxes."
  drivers   | "Drivers won't switch"  | "Ridership rises"      | "Wherever fares were dropped, more people rode. Some of them must have left a car at home."
  cuts      | "Service cuts"          | ""                     | ""
  safety    | "Safety on board"       | "Full buses are safer" | "Busy buses have more witnesses, and many assaults on drivers begin as disputes over fares."
  poor      | "Fares punish the poor" | "Target the help"      | "A discount pass helps poor riders without paying for rich ones."
  climate   | "Climate benefit"       | "Walkers, not drivers" | "The new riders mostly used to walk or cycle, so emissions hardly fall."
  boarding  | "Faster boarding"       | "Tap at every door"    | "Card readers at every door save the same time, and keep the fares."
  waste     | "Food waste"            | ""                     | ""
  stigma    | "Stigma"                | ""                     | ""
}

const budget_rewrite = "Fares cover only a small part of the budget, and collecting them costs money too. A downtown parking levy fills the gap, so the city will get the money back in the first year."
const poor_rewrite = "A discount pass, sent automatically to everyone on benefits, helps poor riders without paying for rich ones."

type Entry = (Rival?, Side, Outcome, List<Point>)

const tournaments: List<(Text, List<Entry>)> = [
  (
    "Preseason Cup",
    [
      (:north, :pro, :lost, [:waste]),
      (:hill, :con, :won, [:stigma]),
      (:lake, :pro, :won, [:budget]),
      (:river, :pro, :lost, [:waste]),
      (:kings, :con, :won, [:stigma]),
      (:marlow, :pro, :lost, [:waste, :budget]),
    ],
  ),
  (
    "Season Opener",
    [
      (:river, :pro, :lost, [:budget, :drivers]),
      (:fair, :con, :won, [:climate]),
      (:north, :pro, :lost, [:budget, :cuts]),
      (:lake, :con, :won, [:climate, :boarding]),
      (:hill, :con, :won, [:poor, :boarding]),
    ],
  ),
  (
    "Lakeside Classic",
    [
      (:kings, :con, :won, [:climate]),
      (:ashby, :pro, :lost, [:safety]),
      (:lake, :con, :lost, [:poor]),
      (:hill, :pro, :lost, [:budget]),
      (none, :pro, :bye, []),
    ],
  ),
  (
    "County League",
    [
      (:fair, :pro, :won, [:drivers, :cuts]),
      (:north, :con, :lost, [:poor, :climate]),
      (:marlow, :pro, :lost, [:safety, :budget]),
      (:river, :con, :won, [:boarding]),
      (:ashby, :pro, :lost, [:safety]),
    ],
  ),
  (
    "Marlow Open",
    [
      (:north, :pro, :won, [:budget]),
      (:river, :con, :won, [:poor, :climate]),
      (:lake, :pro, :lost, [:drivers, :cuts]),
      (:fair, :con, :they_forfeited, []),
      (:kings, :pro, :won, [:budget, :safety]),
      (:marlow, :pro, :lost, [:safety]),
    ],
  ),
  (
    "City Cup",
    [
      (:hill, :pro, :lost, [:drivers]),
      (:north, :con, :won, [:climate, :boarding]),
      (:lake, :pro, :won, [:budget, :cuts]),
      (:kings, :con, :lost, [:poor]),
      (:marlow, :con, :won, [:climate]),
    ],
  ),
  (
    "Regionals",
    [
      (:river, :pro, :won, [:budget, :drivers]),
      (:lake, :con, :lost, [:poor, :boarding]),
      (:north, :pro, :lost, [:drivers, :cuts]),
      (:hill, :con, :won, [:poor, :climate]),
      (:kings, :pro, :won, [:budget]),
    ],
  ),
]

// The tournaments are on every third Saturday, up to last week's.
pub fn diary_up_to(today: Date) -> Diary {
  var diary = Diary()
  for rival in Rival.all { diary.set_opponent_level(rival.label, rival.level) }
  for point in Point.all { add_point(edit diary, point, rewritten: saturday(today, 7)) }
  add_topic(edit diary, "Free school meals", saturday(today, 20))
  add_topic(edit diary, "Free transit", saturday(today, 16))
  for index, (tournament, entries) in tournaments {
    day = saturday(today, 3 * (tournaments.size - 1 - index))
    for number, entry in entries {
      add_round(edit diary, tournament, day, Stage.all[number], entry)
    }
  }

  diary
}

fn saturday(today: Date, weeks_ago: Int) -> Date {
  today.monday().plus_days(-2 - 7 * weeks_ago) else panic("today is at the start of the calendar")
}

fn add_topic(edit diary: Diary, name: Str, first_day: Date) {
  id = diary.new_id()
  diary.put_topic(Topic { id, name, first_day })
}

fn add_point(edit diary: Diary, point: Point, rewritten: Date) {
  argument_id = diary.find_or_add_argument(point.title)
  if point.answer.is_empty() { return }

  answer_id = diary.add_answer(argument_id, point.answer, point.text)
  text: Str = match point {
    :budget => budget_rewrite
    :poor => poor_rewrite
    else => return
  }

  diary.change_wording(answer_id, wording => wording.rewrite(rewritten, text)) catch _ {
    panic("a first rewrite has nothing to clash with")
  }
}

fn add_round(edit diary: Diary, tournament: Str, day: Date, stage: Stage, entry: Entry) {
  (rival, side, outcome, points) = entry
  argument_ids = points.filter_map(point => diary.argument_titled(point.title)?.id)
  var answer_ids = argument_ids.flat_map(id => diary.answers_to(id)).map(answer => answer.id)

  // Every answer was written for the last topic.
  if diary.topics.any(topic => day < topic.first_day) { answer_ids.clear() }
  opponent = rival?.label else ""
  id = diary.new_id()
  diary.put_round(Round {
    id,
    day,
    tournament,
    stage,
    opponent,
    side,
    outcome,
    argument_ids,
    answer_ids,
  })
}
