// The diary that's open, which is the pair's own or else the sample.
import locale
import storage
import time { Date }
import ./rules/diary { Diary }
import ./rules/sample
import ./rules/season { Season }
import ./unreadable

pub const diary_key = "diary"

// The area `:unsent` is the one that outlasts a crash of the browser.
live own_diary = storage.slot(diary_key, Diary(), area: :unsent)

// The sample is kept apart, and only for this tab, so playing with it can't harm the pair's diary.
live sample_diary = storage.slot<Diary?>("sample", none, area: :session)

live replacements = storage.slot("replacements", 0, area: :unsent, shows_notice: false)

// How often the pair's own diary has been erased or restored, by any tab.
pub live times_replaced = @replacements.value

pub live is_sample = @sample_diary.value is not none
pub live is_unreadable = @own_diary.is_unreadable
pub live has_save_failed = @own_diary.has_failed
pub live diary = @sample_diary.value else @own_diary.value
pub live season = Season(@diary.rounds, @diary.levels)

// Which diary is open. Another has other things under the same ids, so each erase or restore makes
// the pair's own a new one. Neither replaces the sample.
pub type DiaryId = sample | own(times_replaced: Int)

pub live diary_id: DiaryId = if @is_sample { :sample } else { :own(@times_replaced) }

// Whether that diary has been erased or restored since. A tab that was frozen may not have heard.
pub fn is_replaced(id: DiaryId) -> Bool {
  heard = @replacements.value
  @replacements.read_again()
  if @replacements.value != heard { @own_diary.read_again() }
  @diary_id != id
}

pub fn change<R: Owned, E>(make_change: pure fn(edit Diary) -> R fails E) -> R fails E {
  var changed = copy @sample_diary.value else return @own_diary.change(make_change)
  answer = make_change(edit changed)
  @sample_diary.set(changed)
  answer
}

pub fn replace_diary(replacement: Diary) {
  @own_diary.set(replacement)
  @replacements.change(count => count += 1)
}

// The slot won't save an empty diary over one that it can't read, so that has to go first.
pub fn erase_everything() {
  unreadable.erase_texts()
  @own_diary.read_again()
  replace_diary(Diary())
  unreadable.find_texts()
}

pub fn open_sample() { @sample_diary.set(sample.diary_up_to(today())) }
pub fn close_sample() { @sample_diary.set(none) }

pub fn today() -> Date { locale.local_date(Clock.now()) else time.date(Clock.now()) }
