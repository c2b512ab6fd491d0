import test_tabs { BrowserTab, css, open_tab, role }
import ./setup { fill_in, meet }

with test_tabs

fn expect_clear_of(tab: BrowserTab, messages: Str, controls: Str) {
  boxes = tab.bounding_boxes(css(controls))
  for message in tab.bounding_boxes(css(messages)) {
    expect boxes.first_where(box => box.overlaps(message)) is none
  }
}

fn save_under_messages(tab: BrowserTab, button: Str) {
  expect_clear_of(tab, ".toast", "dialog footer button")
  tab.click(button)
  expect tab.count(role(:dialog)) == 0
}

test "one form after another is saved at the first click, with the messages still up" {
  set_time_limit(120s)
  (width, height) = each((1280, 800), (820, 1100), (390, 800))
  tab = open_tab("/#arguments")
  tab.resize(width, height)
  fill_in(tab, "Lost", "Oak")
  tab.click("Save round")
  for opponent in ["Elm", "Ash"] {
    fill_in(tab, "Lost", opponent)
    meet(tab, "Cost")
    save_under_messages(tab, "Save round")
  }

  expect tab.is_visible("Saved. Your chance was 48%, and the round moved your rating by −15.")
  tab.click("Add an argument")
  tab.type("Name", "Jobs")
  save_under_messages(tab, "Save argument")
  tab.click("Add an answer")
  tab.type("Short name", "Retraining")
  save_under_messages(tab, "Save answer")
  expect tab.texts(css(".answer h3")) == ["Retraining"]
  expect tab.is_visible("Too few rounds Met in 0 of your 3 rounds.")
}
