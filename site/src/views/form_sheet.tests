import test_tabs { BrowserTab, css, open_tab, role }
import ./diaries { small_season }
import ./steps { choose_file, fill_in, meet, open_with }

with test_tabs

fn expect_clear_of(tab: BrowserTab, messages: Str, controls: Str) {
  boxes = tab.bounding_boxes(css(controls))
  for message in tab.bounding_boxes(css(messages)) {
    expect boxes.first_where(box => box.overlaps(message)) is none
  }
}

fn save_under_messages(tab: BrowserTab, button: Str) {
  expect_clear_of(tab, ".toast", "dialog footer button")
  tab.click(button)
  expect tab.count(role(:dialog)) == 0
}

test "one form after another is saved at the first click, with the messages still up" {
  set_time_limit(120s)
  (width, height) = each((1280, 800), (820, 1100), (390, 800))
  tab = open_tab("/#arguments")
  tab.resize(width, height)
  fill_in(tab, "Lost", "Oak")
  tab.click("Save round")
  for opponent in ["Elm", "Ash"] {
    fill_in(tab, "Lost", opponent)
    meet(tab, "Cost")
    save_under_messages(tab, "Save round")
  }

  expect tab.is_visible("Saved. Your chance was 48%, and the round moved your rating by −15.")
  tab.click("Add an argument")
  tab.type("Name", "Jobs")
  save_under_messages(tab, "Save argument")
  tab.click("Add an answer")
  tab.type("Short name", "Retraining")
  save_under_messages(tab, "Save answer")
  expect tab.texts(css(".answer h3")) == ["Retraining"]
  expect tab.is_visible("Too few rounds Met in 0 of your 3 rounds.")
}

// Only a popover can be drawn over a modal dialog.
const popovers = ":popover-open, :popover-open > *"

test "no pile of messages covers a button or a field of any form, in any window" {
  set_time_limit(120s)
  tab = open_with(small_season(), "/#arguments/1")
  for day in [1, 2, 3, 11] { tab.press_in("Delete Round 1 of Mar {day}, 2025", "enter") }

  for is_full in [false, true] {
    tab.set_storage_full(is_full)
    tab.click("Log a round")
    tab.click("Bye")
    tab.press_in("Save round", "enter")
  }

  match each("Log a round", "Rewrite Pays back", "Rename or merge", "Delete argument") {
    button if tab.count(role(:button, button)) == 1 => tab.press_in(button, "enter")
    option => {
      tab.press_in("Options", "enter")
      tab.press_in(option, "enter")
    }
  }

  expect tab.count(css(".toast")) == 5
  expect tab.is_visible("Your changes couldn't be saved on this device.")
  controls = "dialog :is(footer button, .confirm-buttons button, input, select, textarea)"
  for (width, height) in [
    (1280, 800), (1152, 600), (1000, 700), (820, 1100), (640, 900), (390, 800), (320, 568),
    (844, 390),
  ] {
    tab.resize(width, height)
    expect_clear_of(tab, popovers, controls)
  }
}

test "no field's suggestions or hint cover the form's buttons, however near the foot it is" {
  set_time_limit(120s)
  tab = open_tab("/")
  tab.click("Explore a sample season")
  tab.click("Log a round")
  (field, text) = each(
    ("Tournament", "o"),
    ("Opponent", "e"),
    ("Arguments you met", "s"),
    ("Arguments you met", "New"),
  )
  for width in [390, 820] {
    for height in 400..1000 by 50 {
      tab.resize(width, height)
      tab.type(field, text)
      expect_clear_of(tab, ".floating-panel", "dialog footer button")
    }
  }
}

test "no form closes without asking once something's been typed, in whichever field" {
  set_time_limit(120s)
  (button, fields) = each(
    (
      "Edit Round 1 of Mar 13, 2025",
      "Tournament|Opponent|Arguments you met|New answer to Cost|Notes",
    ),
    ("Rewrite Pays back", "Short name|What you'll say"),
    ("Rename or merge", "Name"),
  )

  tab = open_with(small_season(), "/#arguments/1")
  for field in fields.split('|') {
    if button == "Rename or merge" { tab.click("Options") }
    tab.click(button)
    tab.type(field, "Jobs")
    tab.press("escape")

    // The first press may only have closed the suggestions.
    if not tab.is_visible("Keep editing") { tab.press("escape") }
    expect (field, tab.is_visible("Keep editing")) == (field, true)
    tab.click("Discard")
  }
}

// The pointer can only be put on a message that nothing covers.
fn expect_on_top(tab: BrowserTab, message: Str) {
  expect tab.point_at(css(".toast", showing: message), 20.0, 20.0) succeeds
}

test "on a phone, the message that can be read over a form is the newer one" {
  tab = open_tab("/#rounds")
  tab.resize(390, 800)
  for (result, opponent) in [("Lost", "Oak"), ("Won", "Elm")] {
    fill_in(tab, result, opponent)
    tab.click("Save round")
  }

  tab.click("Log a round")
  expect tab.count(css(".toast")) == 2
  expect_on_top(tab, "Saved. Your chance was 49%, and the round moved your rating by +17.")
}

test "whatever messages are piled up, the newest is on top, and then the one before it" {
  set_time_limit(120s)
  tab = open_with(small_season(), "/#rounds")
  tab.resize(each(390, 1000), 800)
  var messages = List<Text>()
  for step in each(["2", "save", "3"], ["refuse", "2", "save"], ["save", "3", "2", "refuse"]) {
    match step {
      "save" => {
        for button in ["Log a round", "Bye", "Save round"] {
          tab.press_in(button, if button == "Bye" { "space" } else { "enter" })
        }

        messages.push("Saved.")
      }
      "refuse" => {
        tab.visit("/#more")
        choose_file(tab, "my essay")
        tab.visit("/#rounds")
        messages.push("That file couldn't be read")
      }
      day => {
        tab.press_in("Delete Round 1 of Mar {day}, 2025", "enter")
        messages.push("Deleted Round 1 of Mar {day},")
      }
    }
  }

  tab.press_in("Log a round", "enter")
  for message in reverse messages {
    expect_on_top(tab, message)
    tab.click(css(".toast:first-child [aria-label=Dismiss]"))
  }
}
