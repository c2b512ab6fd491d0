import test_tabs { open_tab }
import ./diaries { small_season }
import ./steps { open_with, table_rows }

with test_tabs

test "saving an edit that changes nothing leaves the log as it was" {
  tab = open_with(small_season(), "/#rounds")
  before = table_rows(tab)
  tab.click("Edit Round 1 of Mar 3, 2025")
  tab.click("Save round")
  expect table_rows(tab) == before
}

test "correcting a loss to a forfeit takes it out of the later ratings" {
  tab = open_with(small_season(), "/#rounds")
  tab.click("Edit Round 1 of Mar 1, 2025")
  tab.click("We forfeited")
  tab.click("Save round")
  expect table_rows(tab)[7] == "Mar 1, 2025 Round 1 Oak We forfeited"
  expect table_rows(tab)[1].starts_with("Mar 12, 2025 Round 1 Oak rated 1200 ")
}

test "an unchanged edit doesn't undo another tab's correction, or bring back a deleted round" {
  (first, second) = (open_with(small_season(), "/#rounds"), open_tab("/#rounds"))
  first.click("Edit Round 1 of Mar 3, 2025")
  if each(false, true) {
    second.click("Delete Round 1 of Mar 3, 2025")
  } else {
    second.click("Edit Round 1 of Mar 3, 2025")
    second.click("We forfeited")
    second.click("Save round")
  }

  before = table_rows(second)
  first.click("Save round")
  expect table_rows(second) == before
  expect first.is_visible("This round was changed in another tab. Cancel, and start again.")
}

test "an unchanged edit doesn't undo a starting level that another tab has set" {
  (first, second) = (open_with(small_season(), "/#rounds"), open_tab("/#ratings"))
  first.click("Delete Round 1 of Mar 10, 2025")
  first.click("Edit Round 1 of Mar 3, 2025")
  second.type("Yew started as", "Strong (1650)")
  first.click("Save round")
  expect table_rows(first)[4].contains("Yew rated 1650")
}
