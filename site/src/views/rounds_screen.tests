import test_tabs { BrowserTab, css, open_tab }
import ../rules/round { Round }
import ./diaries { base_diary, small_season }
import ./steps { open_with, table_rows }

with test_tabs

test "rounds are listed newest first, each beside what was expected" {
  tab = open_with(small_season(), "/#rounds")
  expect tab.is_visible("7 rounds debated, not counting 1 bye or forfeit.")
  expect table_rows(tab) == [
    "Mar 13, 2025 Round 1 Oak rated 1221 Pro Lost 81% −26 Cost → Pays back (v1)",
    "Mar 12, 2025 Round 1 Oak rated 1227 Pro Won 80% +6 Cost → Pays back (v1)",
    "Mar 11, 2025 Round 1 Elm rated 1515 Pro Won 43% +19 Cost → Pays back (v1) Safety",
    "Mar 10, 2025 Round 1 Yew rated 1804 Pro Lost 13% −4 Safety",
    "Mar 4, 2025 Round 1 Bye",
    "Mar 3, 2025 Round 1 Yew rated 1800 Pro Lost 13% −4 Cost → Pays back (v1) Safety",
    "Mar 2, 2025 Round 1 Elm rated 1500 Pro Lost 45% −15 Cost → Pays back (v1)",
    "Mar 1, 2025 Round 1 Oak rated 1200 Pro Lost 82% −27 Cost → Pays back (v1)",
  ]
}

test "an empty log says so" {
  expect open_tab("/#rounds").is_visible("No rounds have been logged yet.")
}

fn sample_log() -> BrowserTab {
  tab = open_tab("/")
  tab.click("Explore a sample season")
  tab.click("Rounds")
  tab
}

// The most lines that any match takes. A stage always takes one.
fn most_lines(tab: BrowserTab, selector: Str) -> F64 {
  line = tab.bounding_boxes(css("td small", text: "Round 4"))[0].height
  expect line < 25.0
  tallest = tab.bounding_boxes(css(selector)).max_by(box => box.height) else panic("no match")
  (tallest.height / line).round()
}

test "on an upright tablet, a round with two arguments takes four lines at most" {
  tab = sample_log()
  tab.resize(820, 1100)
  expect table_rows(tab)[1]
    == "Feb 27, 2027 Regionals Round 4 Hillcrest AN rated 1376 Con Won 67% +10 Fares punish the poor → Target the help (v2) Climate benefit → Walkers, not drivers (v1)"
  expect most_lines(tab, "tbody tr:nth-child(2) .exchanges") <= 4.0
  for verb in ["Edit", "Delete"] {
    button = tab.bounding_box("{verb} Round 4 of Feb 27, 2027")
    expect button.x + button.width <= 820.0
  }

  expect not tab.overflows_horizontally(css("html, :has(> table)"))
}

test "from a tablet up, however it's sorted, no exchange takes over two lines and nothing scrolls" {
  set_time_limit(120s)
  tab = sample_log()
  for heading in ["Tournament", "Opponent", "Side", "Result", "Chance", "Rating", "Date"] {
    tab.click(css("th button", text: heading))
    for width in [769, 800, 820, 900, 992, 1024, 1088, 1180, 1280] {
      tab.resize(width, 1100)
      is_roomy = most_lines(tab, ".exchanges > div") <= 2.0
      scrolls = tab.overflows_horizontally(css("html, :has(> table), td"))
      expect (heading, width, is_roomy, scrolls) == (heading, width, true, false)
    }
  }
}

// The buttons of all four rounds are in the window, and nothing in the log is cut off or scrolls.
fn expect_log_fits(tab: BrowserTab, width: Int) {
  tab.resize(width, 1100)
  buttons = tab.bounding_boxes(css(".round-log .row-buttons button"))
  in_view = buttons.count(button => button.x + button.width <= F64(width))
  is_cut = tab.overflows_horizontally(css("html, :has(> table), td, td div"))
  expect (width, in_view, is_cut) == (width, 8, false)
}

test "a long link in a note leaves every row's buttons in view" {
  link = "https://docs.example.org/document/d/1aB3dE5fG7hJ9kL2mN4pQ6rS8tU0vW1xY3zA5bC7dE9f/edit"
  var diary = base_diary()
  diary.put_round(Round { ..diary.rounds[3], notes: link })
  tab = open_with(diary, "/#rounds")
  for width in [820, 1024] { expect_log_fits(tab, width) }
  expect tab.is_visible(link)
}

type Part = tournament | opponent | argument | answer | notes

test "however long a word is in any part of a round, or in all of them, the log fits" {
  set_time_limit(120s)
  parts: List<Part> = each([:tournament], [:opponent], [:argument], [:answer], [:notes], Part.all)
  word = "W".repeat(200)
  var diary = base_diary()
  var round = Round { ..diary.rounds[3], answer_ids: [2] }
  for part in parts {
    match part {
      :tournament => round.tournament = word
      :opponent => round.opponent = word
      :argument => _ = diary.rename_argument(1, word)
      :answer => diary.rename_answer(2, word)
      :notes => round.notes = word
    }
  }

  // A forfeit and a sort arrow each widen a column. A forfeit isn't on an argument's screen.
  diary.put_round(round)
  screen = each("rounds", "arguments/1")
  if screen == "rounds" {
    diary.put_round(Round { ..diary.rounds[0], outcome: :they_forfeited })
  }

  tab = open_with(diary, "/#{screen}")
  tab.click(css(".round-log th button", text: "Chance"))
  for width in [360, 640, 768, 769, 820, 1024, 1088, 1280, 2560] { expect_log_fits(tab, width) }
}
