import json
import test_tabs { BrowserTab, css, open_tab }
import ./diaries { two_topic_season }
import ./steps { open_with, save_topic }

with test_tabs

fn managing(tab: BrowserTab) -> BrowserTab {
  tab.click("Manage topics")
  tab
}

fn listed(tab: BrowserTab) -> List<Text> { tab.texts(css(".topic-list li")) }

test "topics are added, renamed, re-dated and deleted before the first round" {
  tab = managing(open_tab("/"))
  save_topic(tab, "Add a topic", "Housing", "2026-11-01")
  save_topic(tab, "Add a topic", " Buses ", "2026-09-01")
  expect listed(tab) == ["Buses Sep 1, 2026 to Oct 31, 2026", "Housing From Nov 1, 2026"]
  save_topic(tab, "Edit topic Buses", "Water", "2027-04-01")
  tab.reload()
  expect listed(managing(tab)) == ["Housing Nov 1, 2026 to Mar 31, 2027", "Water From Apr 1, 2027"]

  tab.click("Delete topic Water")
  expect tab.is_visible("Its days will go to “Housing”. Your rounds, arguments and answers stay.")
  tab.click("Cancel")
  expect listed(tab).size == 2
  tab.click("Delete topic Water")
  tab.click("Delete")
  expect listed(tab) == ["Housing From Nov 1, 2026"]

  tab.click("Delete topic Housing")
  expect tab.is_visible("It's your only topic. Your rounds, arguments and answers stay.")
  tab.click("Delete")
  expect listed(tab).is_empty() and tab.is_visible("Log your first round")
}

test "the form asks for a short name, but takes a whole resolution" {
  resolution = "Resolved: that cities should make all public transit free. ".repeat(3) + "Discuss."
  tab = managing(open_tab("/"))
  save_topic(tab, "Add a topic", resolution, "2026-11-01")
  expect listed(tab) == ["{resolution} From Nov 1, 2026"]
  tab.click("Add a topic")
  expect tab.attribute("Short name", "placeholder") == "A few words, not the whole resolution"
}

test "a topic is refused with the reason" {
  reserved = "A topic can't be named “Earlier” or “Whole season”, since the page uses those names."
  (name, day, reason): (Str, Str, Str) = each(
    ("housing", "2026-12-01", "Another topic is already named “Housing”."),
    ("Water", "2026-11-01", "“Housing” already starts on that day."),
    ("earlier", "2026-08-01", reserved),
    ("Whole Season", "2026-08-01", reserved),
    ("", "2026-12-01", "Give the topic a name."),
    ("Water", "", "Enter the topic's first day."),
  )
  tab = managing(open_with(two_topic_season(), "/"))
  save_topic(tab, each("Add a topic", "Edit topic Buses"), name, day)
  expect tab.is_visible(reason)
  expect tab.stored(:unsent, "diary") == json.encode(two_topic_season())
}

test "two tabs can't add topics that start on one day" {
  (first, second) = (managing(open_tab("/")), managing(open_tab("/")))
  first.click("Add a topic")
  first.type("Short name", "Water")
  first.type("First day", "2026-11-01")
  save_topic(second, "Add a topic", "Housing", "2026-11-01")
  first.click("Save topic")
  expect first.is_visible("“Housing” already starts on that day.")
  expect listed(second) == ["Housing From Nov 1, 2026"]
}

test "neither an edit nor a deletion undoes what another tab has just done to the topic" {
  (first, second) = (managing(open_with(two_topic_season(), "/")), managing(open_tab("/")))
  (start, finish, reason) = each(
    ("Edit", "Save topic", "This topic was changed in another tab. Cancel, and start again."),
    ("Delete", "Delete", "Nothing was deleted, since another tab has changed your topics."),
  )
  first.click("{start} topic Buses")
  save_topic(second, "Edit topic Buses", "Trams", "2026-09-01")
  first.click(finish)
  expect first.is_visible(reason)
  expect listed(second) == ["Trams Sep 1, 2026 to Oct 31, 2026", "Housing From Nov 1, 2026"]
}
