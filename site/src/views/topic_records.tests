import test_tabs { BrowserTab, css }
import ../rules/fixtures { add_round, in_2026 }
import ./diaries { add_topic, small_season, two_topic_season }
import ./steps { open_with, save_topic }

with test_tabs

fn records(tab: BrowserTab) -> List<Text> { tab.texts(css(".topic-records tbody tr")) }

test "whatever is chosen, an argument has a record for each topic that it was met in" {
  tab = open_with(two_topic_season(), "/#arguments/1")
  tab.type("Topic", each("Buses", "Housing", "Whole season"))
  expect records(tab) == ["Buses 0–4 −1.84", "Housing 3–0 +1.62"]
  tab.visit("/#arguments/4")
  expect records(tab) == ["Housing 0–3 −1.38"]
}

test "a round changes topic when either is re-dated" {
  tab = open_with(two_topic_season(), "/")
  if each(true, false) {
    tab.click("Manage topics")
    save_topic(tab, "Edit topic Housing", "Housing", "2026-10-31")
  } else {
    tab.type("Topic", "Buses")
    tab.click("Rounds")
    tab.click("Edit Round 1 of Oct 31, 2026")
    tab.type("Date", "2026-11-01")
    tab.click("Save round")
  }

  tab.visit("/#arguments/1")
  expect records(tab) == ["Buses 0–3 −1.38", "Housing 3–1 +1.16"]
}

test "Earlier has a record too, and a topic with only a forfeit has none" {
  var diary = two_topic_season()
  diary.remove_topic(2)
  add_topic(edit diary, "Water", in_2026(12, 1))
  add_round(edit diary, in_2026(12, 2), :we_forfeited)
  expect records(open_with(diary, "/#arguments/1")) == ["Earlier 0–4 −1.84", "Housing 3–0 +1.62"]
}

test "with no topics, there are no records by topic" {
  expect records(open_with(small_season(), "/#arguments/1")).is_empty()
}
