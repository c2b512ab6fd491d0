import test_tabs { css, open_tab }
import ./diaries { small_season }
import ./steps { chosen, open_with }

with test_tabs

// Cost was met in every debate but that of March 10, and Safety on March 3, 10 and 11.
test "the short list has the costly argument, and not the one that a hard draw explains" {
  tab = open_with(small_season(), "/")
  expect tab.texts(css(".short-list h2")) == ["Cost"]
  expect tab.texts(css(".short-list p")) == [
    "1.45 wins short",
    "You won 2 of 6, where 3.45 were expected.",
    "“Pays back” isn't winning enough. Rewrite it.",
  ]

  tab.click("Copy list")
  expect tab.copied()
    == "To research before the next tournament:\n1. Cost. You won 2 of 6, where 3.45 were expected."
}

test "each bar points the way that its round went, and is as long as the upset" {
  tab = open_with(small_season(), "/")
  bars = [
    ("loss", "41"), ("loss", "22.5"), ("loss", "6.5"), ("win", "28.5"), ("win", "10"),
    ("loss", "40.5"),
  ]
  expect tab.count(css(".result-bars > span")) == bars.size
  for i, (kind, height) in bars {
    expect tab.attribute(css(".result-bars > :nth-child({i + 1}) > .{kind}"), "style")
      == "height: {height}%;"
  }
}

test "the season's totals leave out the bye" {
  tab = open_with(small_season(), "/")
  expect tab.texts(css(".stats dd")) == ["2–5", "3.58", "−1.58", "2–5", "0–0"]
}

test "with too few rounds, the short list says what it's waiting for" {
  var diary = small_season()
  for day in 3..=13 { diary.remove_round(day) }
  expect open_with(diary, "/").is_visible("Nothing stands out yet")
}

test "a bar says which round it is" {
  tab = open_with(small_season(), "/")
  tips = [1, 4].filter_map(n => tab.attribute(css(".result-bars > :nth-child({n})"), "data-tip"))
  expect tips == [
    "Lost to Oak on Mar 1, 2025. Your chance was 82%.",
    "Beat Elm on Mar 11, 2025. Your chance was 43%.",
  ]
}

test "the sample's short list is numbered from the costliest" {
  tab = open_tab("/")
  tab.click("Explore a sample season")
  expect tab.texts(css(".short-list header"))
    == ["Drivers won't switch No. 1", "Fares punish the poor No. 2", "Service cuts No. 3"]
}

test "the sample has two topics, each with its own short list, and opens on the second" {
  tab = open_tab("/")
  tab.click("Explore a sample season")
  expect tab.texts(css(".topic-bar option"))
    == ["Free school meals", "Free transit", "Whole season"]
  expect (chosen(tab), tab.count(css(".rewrite"))) == ("Free transit", 2)
  tab.type("Topic", "Free school meals")
  expect (tab.texts(css(".short-list h2")), tab.count(css(".rewrite"))) == (["Food waste"], 0)
}
