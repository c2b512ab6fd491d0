import random
import test_tabs { BrowserTab, css, open_tab, role, wait }
import ../rules/fixtures { round_on }
import ./diaries { rewritten_season, small_season, two_topic_season }
import ./steps {
  choose_file, chosen, erase_everything, fill_in, meet, open_with, restore, saved, table_rows,
}

with test_tabs

test "a backup brings an erased diary back whole" {
  tab = open_with(rewritten_season(), "/#more")
  tab.click("Download a backup")
  file = tab.downloads()[0]
  expect file.name == "debate-diary-2027-03-01.json"
  erase_everything(tab)
  expect saved(tab) == Diary()

  choose_file(tab, file.text())
  expect tab.is_visible("The backup has 8 rounds, and your diary has 0.")
  tab.click("Replace")
  expect saved(tab) == rewritten_season()
}

test "a backup holds the topics" {
  tab = open_with(two_topic_season(), "/#more")
  backup = downloaded(tab, "Download a backup")
  erase_everything(tab)
  expect saved(tab) == Diary()
  choose_file(tab, backup)
  tab.click("Replace")
  expect saved(tab) == two_topic_season()
  tab.click("Prep")
  expect (chosen(tab), tab.texts(css(".short-list :is(h2, .cost)")))
    == ("Housing", ["Rents", "1.38 wins short"])
}

test "a diary or a backup from before there were topics opens with none, and no choice" {
  older = `{"levels":{"ours":"average","opponents":{}},"rounds":[{"id":1,"day":"2026-10-10","tournament":"","stage":"round_1","opponent":"Oak","side":"pro","outcome":"lost","argument_ids":[2],"answer_ids":[],"notes":""}],"arguments":[{"id":2,"title":"Cost","is_set_aside":false}],"answers":[],"next_id":3}`
  tab = open_with(two_topic_season(), "/")
  expect tab.count(css(".topic-bar select")) == 1
  tab.click("More")
  if each(true, false) {
    choose_file(tab, older)
    tab.click("Replace")
  } else {
    tab.store(:unsent, "diary", older)
    tab.reload()
  }

  for screen in ["Prep", "Rounds", "Arguments"] {
    tab.click(screen)
    expect tab.count(css(".topic-bar select")) == 0
  }

  expect table_rows(tab) == ["Cost Too few rounds 1 0–1 0.50 −0.50"]
}

test "a file that isn't a backup, or that breaks a rule, is refused" {
  good = json.encode(rewritten_season())
  two_versions_on_one_day =
    good.replace(`"rewrites":[`, `"rewrites":[{"since":"2025-03-11","text":""},`)
  repeated_id = good.replace(`"id":13`, `"id":12`)

  tab = open_with(small_season(), "/#more")
  choose_file(tab, each("my essay", `{}`, two_versions_on_one_day, repeated_id))
  expect tab.is_visible("That file couldn't be read as a backup. Nothing was changed.")
  expect saved(tab) == small_season()
}

test "a backup that has run out of ids, or has two arguments of one name, is refused with the reason" {
  good = json.encode(rewritten_season())
  (text, reason) = each(
    (
      good.replace(`"next_id":14`, `"next_id":9223372036854775807`),
      "That backup's ids are too large to leave room for new rounds.",
    ),
    (
      good.replace("Safety", "cost"),
      "That backup has two arguments of one name, “Cost” and “cost”.",
    ),
  )
  tab = open_with(small_season(), "/#more")
  choose_file(tab, text)
  expect tab.is_visible("{reason} Nothing was changed.")
  expect saved(tab) == small_season()

  // A diary that's already saved like that still opens.
  tab.store(:unsent, "diary", text)
  tab.reload()
  tab.click("Rounds")
  expect table_rows(tab).size == 8
}

test "a backup with a topic that the form would refuse is refused with the reason" {
  (part, edited, reason) = each(
    (
      `"first_day":"2026-09-01"`,
      `"first_day":"2026-11-01"`,
      "That backup has two topics that start on one day, “Buses” and “Housing”.",
    ),
    ("Buses", "housing", "That backup has two topics of one name, “housing” and “Housing”."),
    ("Buses", " ", "That backup has a topic with no name."),
    ("Buses", "earlier", "That backup has a topic named “earlier”, which no topic can be."),
    (`,"first_day":"2026-09-01"`, "", "That file couldn't be read as a backup."),
    (`"id":2,"name"`, `"id":3,"name"`, "That file couldn't be read as a backup."),
  )
  tab = open_with(small_season(), "/#more")
  choose_file(tab, json.encode(two_topic_season()).replace(part, edited))
  expect tab.is_visible("{reason} Nothing was changed.")
  expect saved(tab) == small_season()
}

test "a restored round that names an answer without its argument has met that argument" {
  var backup = Diary()
  pays_back = backup.add_answer(backup.find_or_add_argument("Cost"), "Pays back", "")
  backup.put_round(round_on(5, "Oak", :lost, used: [pays_back]))
  tab = open_tab("/")
  tab.click("More")
  choose_file(tab, json.encode(backup))
  tab.click("Replace")
  tab.visit("/#arguments/1")
  for is_edited in [false, true] {
    if is_edited {
      tab.click("Edit Round 1 of Mar 5, 2025")
      tab.click("Save round")
    }

    expect tab.texts(css(".stats > :first-child dd, .version-record strong")) == ["0–1", "0–1"]
    expect tab.texts(css(".exchanges")) == ["Cost → Pays back (v1)"]
  }
}

test "after a restore, a new argument gets just its own rounds, whatever the backup's next id" {
  next_id = each(-9, 1, 4_000_000_000_000_000_000)
  round =
    "\{\"id\":-10,\"day\":\"2025-03-05\",\"outcome\":\"lost\",\"argument_ids\":[{next_id + 1}]\}"
  tab = open_tab("/")
  tab.click("More")
  choose_file(
    tab,
    json.encode(Diary())
      .replace(`"next_id":1`, "\"next_id\":{next_id}")
      .replace(`"rounds":[]`, "\"rounds\":[{round}]"),
  )
  tab.click("Replace")
  fill_in(tab, "Won", "Elm")
  meet(tab, "Jobs")
  tab.click("Save round")
  tab.click("Arguments")
  tab.click("Jobs")
  expect tab.texts(css(".stats > :first-child dd")) == ["1–0"]
}

test "a damaged save is reported, and not passed off as an empty diary" {
  tab = open_tab("/")
  tab.store(:unsent, "diary", "oops")
  tab.click("restore a backup")
  expect tab.is_visible("Restore a backup")
}

test "a diary isn't called restored when the browser has no room for it" {
  tab = open_tab("/")
  is_full = each(false, true)
  tab.click("More")
  choose_file(tab, json.encode(rewritten_season()))
  tab.set_storage_full(is_full)
  tab.click("Replace")
  expect (saved(tab) == rewritten_season()) == not is_full
  expect tab.is_visible("Your diary has been restored.") == not is_full
}

const cut_off = `{"levels":{"ours":"avera`

fn open_unreadable() -> BrowserTab {
  tab = open_tab("/#more")
  tab.store(:unsent, "diary", cut_off)
  tab.reload()
  tab
}

// It pauses first, since a browser drops any download after the tenth in a burst.
fn downloaded(tab: BrowserTab, button: Str) -> Text {
  wait(1s)
  earlier = tab.downloads().size
  tab.click(button)
  tab.downloads()[earlier].text()
}

fn log_a_round(tab: BrowserTab) {
  for button in ["Log a round", "Bye", "Save round"] { tab.click(button) }
}

test "an unreadable diary is offered as it is, in place of an empty backup, until it's erased" {
  tab = open_unreadable()
  expect tab.has_text(css(".alert"), "The diary that's saved in this browser can't be read.")
  expect not tab.is_visible(role(:button, "Download a backup"))
  expect downloaded(tab, "download its text") == cut_off
  expect downloaded(tab, "Download the unreadable diary") == cut_off
  expect tab.downloads()[0].name == "unreadable-diary-2027-03-01.txt"

  log_a_round(tab)
  tab.reload()
  backup = json.decode<Diary>(downloaded(tab, "Download a backup"))
  expect backup.rounds.map(round => round.outcome) == [:bye]
  expect downloaded(tab, "Download the unreadable diary") == cut_off

  erase_everything(tab)
  expect not tab.is_visible("Download the unreadable diary")
}

test "Erase removes an unreadable diary that nothing has been saved over" {
  tab = open_unreadable()
  erase_everything(tab)
  expect tab.count(css(".alert")) == 0
  expect tab.stored_keys(:unsent).all(key => tab.stored(:unsent, key) != cut_off)
}

type Event = damage | log | restore | reload | erase

// Presses each button under More that offers an unreadable diary.
fn texts_on_offer(tab: BrowserTab) -> List<Text> {
  tab.texts(css("main button"))
    .filter(label => label.contains("unreadable diary"))
    .map(label => downloaded(tab, label))
}

test "whatever either tab does, each unreadable text is on offer in both until Erase" {
  set_time_limit(120s)
  var rng = random.new(each(0..8))
  events = List.filled_by(12, _ => Event.all[rng.below(Event.all.size)])
  tabs = [open_unreadable(), open_tab("/#more")]
  var lost: List<Text> = [cut_off]
  for step, event in events {
    tab = tabs[step % 2]
    match event {
      :damage => {
        // A save comes first, or the page would have had no chance to keep the last text.
        log_a_round(tab)
        text = " {step}\r\n“é” \u{0}\u{1f600}\n"
        lost.push(text)
        tab.store(:unsent, "diary", text)
      }
      :log => log_a_round(tab)
      :restore => restore(tab, small_season())
      :reload => tab.reload()
      :erase => {
        erase_everything(tab)
        lost.clear()
      }
    }

    for either in tabs {
      expect texts_on_offer(either) == lost
      if saved(either) is none
          and not lost.is_empty()
          and either.is_visible(role(:button, "Download a backup")) {
        expect json.decode<Diary>(downloaded(either, "Download a backup")) != Diary()
      }
    }
  }
}

test "with no room to save, both the unreadable diary and the unsaved round can be downloaded" {
  tab = open_unreadable()
  tab.set_storage_full(true)
  log_a_round(tab)
  expect texts_on_offer(tab) == [cut_off]
  expect json.decode<Diary>(downloaded(tab, "Download a backup")).rounds.size == 1

  tab.set_storage_full(false)
  erase_everything(tab)
  expect texts_on_offer(tab).is_empty() and tab.count(css(".alert")) == 0
  expect json.decode<Diary>(downloaded(tab, "Download a backup")) == Diary()
}
