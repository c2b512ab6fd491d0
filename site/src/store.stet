// The diary that's open, and what's worked out from it.
import json { Json }
import locale
import storage
import time { Date }
import ./rules/diary { Diary }
import ./rules/periods { Scope }
import ./rules/ranking
import ./rules/sample
import ./rules/season { Season }

// The area `:unsent` is the one that outlasts a crash of the browser.
live own = storage.slot("diary", Diary(), area: :unsent)

// The sample is kept apart, and only for this tab, so playing with it can't harm the pair's diary.
live trial = storage.slot<Diary?>("sample", none, area: :session)

// How often the diary has been erased or restored, by any tab.
live replacements = storage.slot("replacements", 0, area: :unsent, shows_notice: false)

// Each saved diary that couldn't be read, exactly as it was, oldest first.
pub var unreadable_texts = List<Text>()

live other_tabs = storage.watch("diary", on.outside_change: find_unreadable())

task follow_unreadable {
  restart on @own.is_unreadable

  find_unreadable()
}

pub live is_sample = @trial.value is not none
pub live is_unreadable = @own.is_unreadable
pub live has_save_failed = @own.has_failed
pub live diary = @trial.value else @own.value

// This changes whenever a different diary is open, in which the same ids mean different things.
pub live identity = (@is_sample, @replacements.value)

// The same, but erasing or restoring the pair's own diary doesn't replace the sample.
pub live diary_id = if @is_sample { (true, 0) } else { @identity }

// Whether that diary has been erased or restored since. A tab that was frozen may not have heard.
pub fn is_replaced(id: (Bool, Int)) -> Bool {
  heard = @replacements.value
  @replacements.read_again()
  if @replacements.value != heard { @own.read_again() }
  @diary_id != id
}

pub live season = Season(@diary.rounds, @diary.levels)

// A choice is only good for the diary that it was made in.
data Choice is Json { scope: Scope, identity: (Bool, Int) }

// It's none until one is made, and the tab shows today's topic.
live choice = storage.slot<Choice?>("choice", none, area: :session, shows_notice: false)

// A tab may be left open until the next topic begins.
var calendar_day = today()

task follow_calendar {
  loop {
    await sleep(1m)
    @calendar_day = today()
  }
}

pub live offered = periods.offered(@diary.topics, @diary.rounds, @calendar_day)

live chosen =
  @offered.first_where(it => @choice.value == Choice { scope: it.scope, identity: @diary_id })

// A choice that has lapsed stays that way, even if "Earlier" or its diary comes back.
task forget_choice {
  run while @choice.value is not none and @chosen is none

  @choice.set(none)
}

pub fn choose(scope: Scope) { @choice.set(Choice { scope, identity: @diary_id }) }

pub live period = @chosen else periods.on(@calendar_day, @diary.topics)
pub live is_topic_chosen = @period.scope != :whole_season

// The part of the season that's chosen. Records, rankings and verdicts are read from this.
pub live counted = @season.during(@period)
pub live standings = ranking.rank(@diary.arguments, @counted)
pub live short_list = ranking.short_list(@standings)

pub fn change<R: Owned, E>(make_change: pure fn(edit Diary) -> R fails E) -> R fails E {
  var changed = copy @trial.value else return @own.change(make_change)
  answer = make_change(edit changed)
  @trial.set(changed)
  answer
}

pub fn replace_diary(replacement: Diary) {
  @own.set(replacement)
  @replacements.change(count => count += 1)
}

// The slot won't save an empty diary over one that it can't read, so that has to go first.
pub fn erase_everything() {
  for key in unreadable_keys() { _ = Storage.set(:unsent, key, none) }
  @own.read_again()
  replace_diary(Diary())
  find_unreadable()
}

// Before the slot saves over a text that it can't read, it copies that to "diary.unread", or else
// to "diary.unread.2" and so on.
fn unreadable_keys() -> List<Text> {
  var keys = Storage.keys(:unsent).filter(key => key.starts_with("diary.unread"))
  keys.sort_by(key => key.size)
  if @own.is_unreadable { keys.push("diary") }
  keys
}

fn find_unreadable() {
  @unreadable_texts = unreadable_keys().filter_map(key => Storage.get(:unsent, key))
}

pub fn open_sample() { @trial.set(sample.diary_up_to(today())) }
pub fn close_sample() { @trial.set(none) }

pub fn today() -> Date { locale.local_date(Clock.now()) else time.date(Clock.now()) }
