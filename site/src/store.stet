// The diary that's open, and what's worked out from it.
import locale
import storage
import time { Date }
import ./rules/diary { Diary }
import ./rules/season { Season }

// The area `:unsent` is the one that outlasts a crash of the browser.
live own = storage.slot("diary", Diary(), area: :unsent)

pub live diary = @own.value
pub live season = Season(@diary.rounds, @diary.levels)

pub fn change<R: Owned, E>(make_change: pure fn(edit Diary) -> R fails E) -> R fails E {
  @own.change(make_change)
}

pub fn today() -> Date { locale.local_date(Clock.now()) else time.date(Clock.now()) }
