import test_tabs { BrowserTab, css, open_tab }
import ../rules/diary { Diary }
import ../rules/fixtures { add_round, in_2026 }
import ./diaries { small_season }
import ./steps { chosen, fill_in, meet, open_with, ranking }

with test_tabs

// Cost was met in every debate but that of March 10, and Safety on March 3, 10 and 11.
test "the short list has the costly argument, and not the one that a hard draw explains" {
  tab = open_with(small_season(), "/")
  expect tab.texts(css(".short-list h2")) == ["Cost"]
  expect tab.texts(css(".short-list p")) == [
    "1.45 wins short",
    "You won 2 of 6, where 3.45 were expected.",
    "“Pays back” isn't winning enough. Rewrite it.",
  ]

  tab.click("Copy list")
  expect tab.copied()
    == "To research before the next tournament:\n1. Cost. You won 2 of 6, where 3.45 were expected."
}

test "each bar points the way that its round went, and is as long as the upset" {
  tab = open_with(small_season(), "/")
  bars = [
    ("loss", "41"), ("loss", "22.5"), ("loss", "6.5"), ("win", "28.5"), ("win", "10"),
    ("loss", "40.5"),
  ]
  expect tab.count(css(".result-bars > span")) == bars.size
  for i, (kind, height) in bars {
    expect tab.attribute(css(".result-bars > :nth-child({i + 1}) > .{kind}"), "style")
      == "height: {height}%;"
  }
}

test "the season's totals leave out the bye" {
  tab = open_with(small_season(), "/")
  expect tab.texts(css(".stats dd")) == ["2–5", "3.58", "−1.58", "2–5", "0–0"]
}

test "with too few rounds, the short list says what it's waiting for" {
  var diary = small_season()
  for day in 3..=13 { diary.remove_round(day) }
  expect open_with(diary, "/").is_visible("Nothing stands out yet")
}

test "a bar says which round it is" {
  tab = open_with(small_season(), "/")
  tips = [1, 4].filter_map(n => tab.attribute(css(".result-bars > :nth-child({n})"), "data-tip"))
  expect tips == [
    "Lost to Oak on Mar 1, 2025. Your chance was 82%.",
    "Beat Elm on Mar 11, 2025. Your chance was 43%.",
  ]
}

test "the sample's short list is numbered from the costliest" {
  tab = open_tab("/")
  tab.click("Explore a sample season")
  expect tab.texts(css(".short-list header"))
    == ["Drivers won't switch No. 1", "Fares punish the poor No. 2", "Service cuts No. 3"]
}

test "the sample has two topics, each with its own short list, and opens on the second" {
  tab = open_tab("/")
  tab.click("Explore a sample season")
  expect tab.texts(css(".topic-bar option"))
    == ["Free school meals", "Free transit", "Whole season"]
  expect (chosen(tab), tab.count(css(".rewrite"))) == ("Free transit", 2)
  tab.type("Topic", "Free school meals")
  expect (tab.texts(css(".short-list h2")), tab.count(css(".rewrite"))) == (["Food waste"], 0)
}

test "README.md's example runs as shown, from six losses to a rewrite's verdict" {
  set_time_limit(120s)
  tab = open_tab("/")
  for (pairs, level, argument) in [
    (["Oak", "Elm", "Ash"], "Novice", "Cost"),
    (["Yew", "Fir", "Bay"], "Elite", "Safety"),
  ] {
    for pair in pairs {
      fill_in(tab, "Lost", pair)
      tab.click(level)
      meet(tab, argument)
      tab.click("Save round")
    }
  }

  expect tab.texts(css(".short-list :is(h2, p)")) == [
    "Cost",
    "2.41 wins short",
    "You won 0 of 3, where 2.41 were expected.",
    "You have no prepared answer. Write one.",
  ]
  expect ranking(tab)[1] == "Safety Hard draw 3 0–3 0.34 −0.34"
  tab.click("Ratings")
  expect tab.texts(css("hgroup strong")) == ["1411", "1445"]

  for step in ["Arguments", "Cost", "Add an answer"] { tab.click(step) }
  tab.type("Short name", "Pays back")
  tab.type("What you'll say", "It pays for itself.")
  tab.click("Save answer")
  for pair in ["Box", "Fig", "Gum"] { use_answer(tab, "Lost", pair, "2027-02-28", 1) }

  tab.click("Rewrite Pays back")
  tab.type("What you'll say", "A levy pays for it.")
  tab.click("Save answer")
  for pair in ["Ivy", "May", "Teak"] { use_answer(tab, "Won", pair, "2027-03-01", 2) }

  tab.click("Prep")
  expect tab.texts(css(".rewrite :is(.verdict, h4, strong)"))
    == ["Clearly better", "Before · version 1", "0–3", "After · version 2", "3–0"]
}

fn use_answer(tab: BrowserTab, result: Str, pair: Str, day: Str, version: Int) {
  fill_in(tab, result, pair)
  tab.type("Date", day)
  meet(tab, "Cost")
  tab.click("Pays back · version {version}")
  tab.click("Save round")
}

// We lose to "Cost" seven times, with "Pays back" until `last_day` of October and then with "Levy".
fn seven_losses(last_day: Int) -> Diary {
  var diary = Diary()
  cost = diary.find_or_add_argument("Cost")
  (pays_back, levy) = (diary.add_answer(cost, "Pays back", ""), diary.add_answer(cost, "Levy", ""))
  for day in 1..=7 {
    answer = if day <= last_day { pays_back } else { levy }
    add_round(edit diary, in_2026(10, day), :lost, used: [answer])
  }

  diary
}

test "the next step is to try an unused answer, even if another keeps losing" {
  expect open_with(seven_losses(7), "/").texts(css(".cost, .next-step"))
    == ["3.05 wins short", "Give the latest “Levy” a few rounds."]
}

test "rounds that used only a deleted answer count as unprepared" {
  tab = open_with(seven_losses(4), "/#arguments/1")
  for step in ["Delete Pays back", "Delete", "Prep"] { tab.click(step) }
  expect tab.texts(css(".next-step"))
    == ["Most of those losses came without a prepared answer. Use one."]
}
