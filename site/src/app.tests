import test_tabs { css, open_tab }
import ./views/setup { open_with, rewritten_season }

with test_tabs

test "every screen fits a small phone, even with a very long name" {
  set_time_limit(120s)
  var diary = rewritten_season()
  _ = diary.rename_argument(1, "Antidisestablishment".repeat(4))
  tab = open_with(diary, "/")
  tab.resize(360, 740)
  for screen in ["prep", "rounds", "arguments", "arguments/1", "ratings", "more"] {
    tab.visit("/#{screen}")
    expect (screen, tab.overflows_horizontally(css("html"))) == (screen, false)
  }

  tab.visit("/#arguments/1")
  expect not tab.overflows_horizontally(css(".versions"))
}

test "clicking and typing at random breaks nothing" {
  set_time_limit(120s)
  screen = each("prep", "rounds", "arguments/1", "ratings")
  open_with(rewritten_season(), "/#{screen}").run_random_steps(80)
}
