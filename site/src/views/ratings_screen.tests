import test_tabs { css, open_tab }
import ../rules/fixtures { round_on }
import ./diaries { small_season }
import ./steps { open_with }

with test_tabs

const figure_cells = "tbody :is(th, td):not(:has(select, button))"

test "opponents are listed by rating, and one who only forfeited isn't rated" {
  var diary = small_season()
  diary.put_round(round_on(20, "Ash", :they_forfeited))
  tab = open_with(diary, "/#ratings")
  expect tab.texts(css("hgroup strong")) == ["1450", "1469"]
  expect tab.texts(css(figure_cells)).join(" ")
    == "Yew 1808 0–2 12% Elm 1496 1–1 46% Oak 1247 1–2 78%"
}

test "a starting level can be changed later, and the season is rated again" {
  var diary = small_season()
  for day in 2..=13 { diary.remove_round(day) }
  tab = open_with(diary, "/#ratings")
  tab.type("Oak started as", "Strong (1650)")
  expect tab.texts(css(figure_cells)) == ["Oak", "1659", "0–1", "29%"]
  tab.type("You started as", "Strong (1650)")
  expect tab.texts(css("hgroup strong")) == ["1634", "1650"]
}

test "with no rounds, nobody is rated yet" {
  expect open_tab("/#ratings").is_visible("A pair gets a rating once you've debated them.")
}
