import test_tabs { open_tab }
import ./setup { open_with, small_season, table_rows }

with test_tabs

test "rounds are listed newest first, each beside what was expected" {
  tab = open_with(small_season(), "/#rounds")
  expect tab.is_visible("7 rounds debated, not counting 1 bye or forfeit.")
  expect table_rows(tab) == [
    "Mar 13, 2025 Round 1 Oak rated 1221 Pro Lost 81% −26 Cost → Pays back (v1)",
    "Mar 12, 2025 Round 1 Oak rated 1227 Pro Won 80% +6 Cost → Pays back (v1)",
    "Mar 11, 2025 Round 1 Elm rated 1515 Pro Won 43% +19 Cost → Pays back (v1) Safety",
    "Mar 10, 2025 Round 1 Yew rated 1804 Pro Lost 13% −4 Safety",
    "Mar 4, 2025 Round 1 Bye",
    "Mar 3, 2025 Round 1 Yew rated 1800 Pro Lost 13% −4 Cost → Pays back (v1) Safety",
    "Mar 2, 2025 Round 1 Elm rated 1500 Pro Lost 45% −15 Cost → Pays back (v1)",
    "Mar 1, 2025 Round 1 Oak rated 1200 Pro Lost 82% −27 Cost → Pays back (v1)",
  ]
}

test "an empty log says so" {
  expect open_tab("/#rounds").is_visible("No rounds have been logged yet.")
}
