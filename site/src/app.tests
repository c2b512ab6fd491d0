import test_tabs { css, open_tab }
import ./rules/fixtures { march }
import ./views/diaries { add_topic, rewritten_season, two_topic_season }
import ./views/steps { open_with }

with test_tabs

test "every screen fits a small phone, even with a very long name" {
  set_time_limit(120s)
  var diary = rewritten_season()
  _ = diary.rename_argument(1, "Antidisestablishment".repeat(4))
  tab = open_with(diary, "/")
  tab.resize(360, 740)
  for screen in ["prep", "rounds", "arguments", "arguments/1", "ratings", "more"] {
    tab.visit("/#{screen}")
    expect (screen, tab.overflows_horizontally(css("html"))) == (screen, false)
  }

  tab.visit("/#arguments/1")
  expect not tab.overflows_horizontally(css(".versions"))
}

test "topics fit a small phone, even with very long names" {
  set_time_limit(120s)
  var diary = rewritten_season()
  _ = diary.find_or_add_argument("Antidisestablishment".repeat(4))
  add_topic(edit diary, "Transportation".repeat(6), march(3))
  tab = open_with(diary, "/")
  tab.resize(360, 740)
  for (screen, buttons) in [
    ("rounds", ""),
    ("arguments", "Not met in this topic"),
    ("arguments/1", ""),
    ("prep", "Manage topics|Log a round"),
  ] {
    tab.visit("/#{screen}")
    for button in buttons.split('|') {
      if not button.is_empty() { tab.click(button) }
    }

    scrolls =
      tab.overflows_horizontally(css("html, .topic-bar, .topic-list, :has(> table), .fields"))
    expect (screen, scrolls, tab.bounding_box(css(".topic-bar select")).width > 100.0)
      == (screen, false, true)
  }
}

test "clicking and typing at random among topics breaks nothing" {
  set_time_limit(120s)
  tab = open_with(two_topic_season(), "/")
  tab.click("Manage topics")
  tab.run_random_steps(80)
}

test "clicking and typing at random breaks nothing" {
  set_time_limit(120s)
  screen = each("prep", "rounds", "arguments/1", "ratings")
  open_with(rewritten_season(), "/#{screen}").run_random_steps(80)
}

test "the top bar stays on one line from a phone to a laptop" {
  tab = open_tab("/")
  for width in [360, 600, 700, 767, 768, 820, 992, 1280] {
    tab.resize(width, 800)
    is_one_line = tab.bounding_box(css(".brand")).height < 45.0
    expect (width, is_one_line, tab.overflows_horizontally(css("html"))) == (width, true, false)
  }
}

test "a round's buttons are in view on a tablet and a small laptop" {
  tab = open_tab("/")
  tab.click("Explore a sample season")
  tab.click("Rounds")
  for width in [820, 1024, 1180, 1280] {
    tab.resize(width, 800)
    button = tab.bounding_box("Delete Round 5 of Feb 27, 2027")
    log = tab.bounding_box(css(".round-log"))
    expect button.x + button.width <= log.x + log.width <= F64(width - 30)
  }
}
