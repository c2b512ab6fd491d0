import json
import random
import test_tabs { BrowserTab, css, open_tab, role }
import ../rules/diary { Diary }
import ./diaries { base_diary, small_season, two_topic_season }
import ./steps { fill_in, meet, open_with, ranking, rename_argument, table_rows }

with test_tabs

const field = "Arguments you met"

fn form_with(arguments: [Str]) -> BrowserTab {
  tab = open_with(small_season(), "/#rounds")
  fill_in(tab, "Won", "Ash")
  for argument in arguments { meet(tab, argument) }

  tab
}

fn chips(tab: BrowserTab) -> List<Text> { tab.texts(css(".chip > :first-child")) }
fn offered(tab: BrowserTab) -> List<Text> { tab.texts(css("[role=option]")) }

test "known arguments are offered until they're chosen, and the keys pick one" {
  tab = form_with([])
  tab.click(field)
  expect offered(tab) == ["Cost", "Safety"]
  tab.type(field, "saf")
  expect offered(tab) == ["Safety"]
  tab.press("down")
  tab.press("enter")
  expect (chips(tab), tab.value(field), offered(tab).size) == (["Safety"], "", 0)
  tab.click(field)
  expect offered(tab) == ["Cost"]
}

test "Enter ends a name, and saves once the field is empty" {
  tab = form_with(["Jobs"])
  expect (chips(tab), offered(tab).size) == (["Jobs"], 0)
  tab.press("enter")
  expect table_rows(tab)[0].ends_with("+18 Jobs")
}

test "a name is corrected in its place, and Escape takes a correction back" {
  tab = form_with(["Jbos", "Cost"])
  tab.click("Pays back · version 1")
  tab.click("Jbos")
  expect (chips(tab), tab.value(field)) == (["Cost"], "Jbos")
  meet(tab, "Jobs")
  tab.press("backspace")
  expect (chips(tab), tab.value(field)) == (["Jobs"], "Cost")
  tab.press("escape")
  expect (chips(tab), tab.value(field)) == (["Jobs", "Cost"], "")
  expect tab.is_checked("Pays back · version 1")
}

test "the answer that was typed under a name is saved once the name is corrected" {
  tab = form_with(["Jbos"])
  tab.type("New answer to Jbos", "Retraining")
  tab.click("Jbos")
  tab.type(field, "Jobs")
  tab.click("Save round")
  expect table_rows(tab)[0].ends_with("+18 Jobs → Retraining (v1)")
}

test "adding an argument doesn't untick one whose capitals another tab has changed" {
  (first, second) = (open_with(small_season(), "/#rounds"), open_tab("/#arguments/1"))
  first.click("Edit Round 1 of Mar 13, 2025")
  rename_argument(second, "COST", "Save argument")
  meet(first, "Jobs")
  expect first.is_checked("Pays back · version 1")
}

test "however a name is corrected, every argument keeps what was entered under it" {
  set_time_limit(120s)
  tab = form_with(["Cost", "jobs"])
  tab.click("Pays back · version 1")
  tab.type("New answer to Cost", "Levy")
  tab.type("New answer to jobs", "Retraining")

  ending = each("enter", "tab", "paste")
  for corrected in ["Jobs", "Safety", "Safety", "Jobs, not handouts", "Jobs"] {
    tab.press_in(field, "backspace")
    tab.type(field, corrected)
    if ending == "paste" {
      tab.paste(field, "\nFares")
      tab.click("Remove: Fares")
    } else {
      tab.press(ending)
    }

    expect tab.is_checked("Pays back · version 1")
    expect tab.value("New answer to Cost") == "Levy"
    expect tab.value("New answer to {corrected}") == "Retraining"
  }
}

test "a name is removed by its button, and the keys reach one to correct or remove it" {
  tab = form_with(["One", "Two", "Three", "Four"])
  tab.click("Remove: One")
  for key in ["left", "left", "left", "right", "backspace"] { tab.press(key) }

  expect (chips(tab), tab.value(field)) == (["Two", "Four"], "Three")
  for key in ["escape", "left", "left", "delete"] { tab.press(key) }

  tab.click("Save round")
  expect table_rows(tab)[0].ends_with("+18 Two Four")
}

test "leaving the field ends a name, but a look at another window doesn't" {
  tab = form_with([])
  tab.type(field, "Jobs")
  tab.fire_event(field, "blur")
  expect (chips(tab).size, tab.value(field)) == (0, "Jobs")
  tab.press("tab")
  expect (chips(tab), tab.value(field)) == (["Jobs"], "")
}

test "a name with a comma is one argument, and takes one place on the short list" {
  tab = open_tab("/")
  for opponent in ["Oak", "Elm", "Ash"] {
    fill_in(tab, "Lost", opponent)
    meet(tab, "Costs $5,000 a head")
    tab.click("Save round")
  }

  expect tab.texts(css(".short-list h2")) == ["Costs $5,000 a head"]
  expect tab.is_visible("1.43 wins short")
  expect ranking(tab) == ["Costs $5,000 a head Research this 3 0–3 1.43 −1.43"]
}

test "a known name that's typed in full is charged, and no part of it is" {
  tab = open_tab("/#arguments")
  tab.click("Add an argument")
  tab.type("Name", "Jobs, not handouts")
  tab.click("Save argument")
  fill_in(tab, "Lost", "Oak")
  meet(tab, "jobs, not handouts")
  tab.click("Save round")
  expect ranking(tab) == ["Jobs, not handouts Too few rounds 1 0–1 0.50 −0.50"]
}

test "semicolons and quotes stay in a name, with or without Enter, and through an edit" {
  tab = open_tab("/")
  fill_in(tab, "Won", "Oak")
  meet(tab, "Tax first; spend later")
  tab.type(field, `So-called "free" buses, again`)
  tab.click("Save round")
  rows: List<Text> = [
    "Tax first; spend later Too few rounds 1 1–0 0.50 +0.50",
    `So-called "free" buses, again Too few rounds 1 1–0 0.50 +0.50`,
  ]
  expect ranking(tab) == rows

  tab.click("Rounds")
  tab.click("Edit Round 1 of Mar 1, 2027")
  tab.click("Save round")
  expect ranking(tab) == rows
}

test "pasted text is one argument for each line that isn't blank" {
  tab = open_tab("/")
  fill_in(tab, "Lost", "Oak")
  tab.paste(field, "Costs $5,000 a head")
  tab.click("Save round")
  expect ranking(tab) == ["Costs $5,000 a head Too few rounds 1 0–1 0.50 −0.50"]

  fill_in(tab, "Lost", "Elm")
  tab.paste(field, "Costs $5,000 a head\n\nSafety")
  tab.click("Save round")
  expect ranking(tab) == [
    "Costs $5,000 a head Too few rounds 2 0–2 0.98 −0.98",
    "Safety Too few rounds 1 0–1 0.49 −0.49",
  ]
}

test "Enter keeps the name that was typed, and not a known one that contains it" {
  expect chips(form_with(["Safe"])) == ["Safe"]
}

test "a name that's rubbed out isn't charged" {
  tab = form_with(["One", "Two"])
  tab.press("backspace")
  tab.type(field, "")
  if each(false, true) { tab.press("enter") }
  tab.click("Save round")
  expect table_rows(tab)[0].ends_with("+18 One")
}

test "pasted lines go in at the caret" {
  tab = form_with([])
  tab.type(field, "Tax, later")
  for _ in 0..6 { tab.press("left") }

  tab.paste(field, " now\nSpend")
  expect chips(tab) == ["Tax, now", "Spend later"]
}

test "a long name wraps on a phone" {
  tab = form_with([
    "A name that runs on, and on, and on; for longer than a phone is wide",
    "W".repeat(60),
  ])
  tab.resize(360, 740)
  expect not tab.overflows_horizontally(css(".fields, .chip"))
}

// The double quote comes last, so that it can't be taken to quote the others.
const marks = "!#$%&'()*+,-./:;<=>?@[\\]^_`\{|}~\t“”‘’—…，；、،\""

type Way = typed | typed_and_left | pasted | pasted_in_a_list | picked

fn enter(tab: BrowserTab, name: Str, way: Way) {
  match way {
    :typed => meet(tab, name)
    :typed_and_left => {
      tab.type(field, name)
      tab.focus("Notes")
    }
    :pasted => {
      tab.paste(field, name)
      tab.press("enter")
    }
    :pasted_in_a_list => tab.paste(field, " \r\n {name} \r\n\n{name}")
    :picked => {
      tab.type(field, name)
      tab.press("down")
      tab.press("enter")
    }
  }
}

// A run in Chromium takes seconds, so there are few runs, with many names in each.
test "a round is charged to just the names that were entered, each whole" {
  set_time_limit(120s)
  var rng = random.new(each(1, 2, 3)), shuffled = marks.chars.list()
  var diary = Diary(), entries = List<(Text, Way)>()
  for i in 0..20 {
    rng.shuffle(edit shuffled)
    drawn = shuffled[..rng.below(5)].map(mark => "{mark}").join("")
    name = Text("{drawn}a{drawn} {i.zero_pad(2)}{drawn}".trim())
    way = Way.all[rng.below(Way.all.size)]
    if way == :picked { _ = diary.find_or_add_argument(name) }
    entries.push((name, way))
  }

  tab = open_with(diary, "/#more")
  fill_in(tab, "Lost", "Oak")
  for (name, way) in entries { enter(tab, name, way) }

  tab.click("Save round")
  expect charged(tab) == entries.map(entry => entry.0)
}

test "every mark of punctuation stays in a name, however it's entered" {
  name = "Before {marks} after"
  tab = open_tab("/#more")
  fill_in(tab, "Lost", "Oak")
  enter(tab, name, each(Way.typed, :typed_and_left, :pasted, :pasted_in_a_list))
  tab.click("Save round")
  expect charged(tab) == [name]
}

// The names of the first round's arguments, exactly as they were saved.
fn charged(tab: BrowserTab) -> List<Text> {
  diary = json.decode<Diary>(tab.stored(:unsent, "diary") else panic("nothing was saved"))
  diary.rounds[0].argument_ids.map(id => diary.argument(id)?.title else panic("no such argument"))
}

test "the arguments met in the date's topic are offered first, whichever topic is chosen" {
  var diary = two_topic_season()
  _ = diary.find_or_add_argument("Jobs")
  for round in two_topic_season().rounds.filter(it => it.outcome == :won) {
    diary.remove_round(round.id)
  }

  tab = open_with(diary, "/")
  tab.type("Topic", each("Buses", "Housing", "Whole season"))
  tab.click("Log a round")
  tab.click(field)
  expect offered(tab) == ["Rents", "Cost", "Jobs"]
  tab.press("escape")
  tab.type("Date", "2026-10-20")
  tab.click(field)
  expect offered(tab) == ["Cost", "Rents", "Jobs"]
}

fn press(tab: BrowserTab, target: Str, is_finger: Bool) {
  if is_finger { tab.tap(target) } else { tab.click(target) }
}

// It's a loss to "Elm", with "Cost" entered.
fn base_form(width: Int) -> BrowserTab {
  tab = open_with(base_diary(), "/#rounds")
  tab.resize(width, 1100)
  fill_in(tab, "Lost", "Elm")
  meet(tab, "Cost")
  tab
}

test "one tap or click ticks an answer, while a long name is still being typed" {
  set_time_limit(120s)
  (width, is_finger, name) = each(
    (390, true, "Fares punish the poor most"),
    (1280, false, "Drivers will not switch to the bus even if it is free and runs often"),
  )
  tab = base_form(width)
  tab.type(field, name)
  press(tab, "Pays back · version 1", is_finger)
  press(tab, "Save round", is_finger)
  expect tab.texts(css("tbody tr:first-child .exchanges > div")) == ["Cost → Pays back (v1)", name]
}

// It's pressed near its corner, so that the least move would make the press miss.
fn press_corner(tab: BrowserTab, target: Str, is_finger: Bool) {
  if is_finger {
    tab.finger_down(target, 8.0, 8.0)
    tab.finger_up()
  } else {
    tab.point_at(target, 8.0, 8.0)
    tab.pointer_down()
    tab.pointer_up()
  }
}

const long = "Fares punish the poor most, and have done for years"

test "whatever is being typed, one press works any control, and the name is kept" {
  set_time_limit(120s)
  (is_correcting, typed, names): (Bool, Text, List<Text>) = each(
    (false, "Tax", ["Cost", "Jbos", "Tax"]),
    (false, long, ["Cost", "Jbos", long]),
    (true, long, ["Cost", long]),
    (true, "", ["Cost"]),
  )
  is_finger = each(true, false)
  tab = base_form(390)

  // Each target has a selector for what the press should leave ticked or focused.
  var controls: List<(Text, Text)> = [
    (css(".answers-used label"), ".answers-used :checked"),
    (css(".answers-used [type=checkbox]"), ".answers-used [type=checkbox]:not(:checked)"),
    (css(".choice label", text: "Pro"), "label:first-of-type > [name=side]:checked"),
    (css(".fields > label:last-child"), "textarea:focus"),
    ("New answer to Cost", "[aria-label='New answer to Cost']:focus"),
  ]
  if not typed.is_empty() {
    controls.push(("New answer to Jbos", "[aria-label='New answer to {names[1]}']:focus"))
  }

  for (target, done) in controls {
    for name in chips(tab)[1..] { tab.click("Remove: {name}") }
    meet(tab, "Jbos")
    if is_correcting { tab.press("backspace") }
    tab.type(field, typed)
    press_corner(tab, target, is_finger)
    expect (target, tab.count(css(done)), chips(tab)) == (target, 1, names)
  }
}

// A press that opens a menu may never be released.
test "a name is saved even if the press that left it hasn't ended" {
  tab = base_form(390)
  meet(tab, "Jbos")
  tab.press("backspace")
  tab.type(field, "Jobs")
  tab.point_at("New answer to Cost", 8.0, 8.0)
  tab.pointer_down()
  tab.press("enter")
  expect tab.texts(css("tbody tr:first-child .exchanges > div")) == ["Cost", "Jobs"]
}

test "one press on Save round says what's missing, while a name is being typed" {
  tab = base_form(390)
  tab.type("Opponent", "")
  tab.type(field, long)
  press(tab, "Save round", each(true, false))
  expect tab.is_visible("Say who you debated.") and chips(tab) == ["Cost", long]
}

test "a known name is suggested, however its spaces and apostrophes are typed" {
  var diary = base_diary()
  _ = diary.find_or_add_argument("Drivers won't switch")
  tab = open_with(diary, "/")
  tab.click("Log a round")
  tab.type("Opponent", "oak  ab")
  expect offered(tab) == ["Oak AB"]
  tab.type(field, "won’t  sw")
  expect offered(tab) == ["Drivers won't switch"]
}
