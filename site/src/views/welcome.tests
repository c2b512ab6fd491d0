import test_tabs { open_tab }

with test_tabs

test "the sample outlasts a reload, and nothing done to it reaches the pair's own diary" {
  tab = open_tab("/")
  tab.click("Explore a sample season")
  tab.visit("/#rounds")
  tab.reload()
  expect tab.is_visible("29 rounds debated, not counting 2 byes or forfeits.")
  tab.click("Delete Round 1 of Feb 27, 2027")
  expect tab.is_visible("28 rounds debated, not counting 2 byes or forfeits.")
  expect tab.is_visible("Undo")

  tab.click("Back to my diary")
  expect tab.is_visible("Log your first round") and not tab.is_visible("Undo")
  expect tab.stored(:unsent, "diary") is none
}
