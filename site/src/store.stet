// The diary that's open, and what's worked out from it.
import storage
import ./rules/diary { Diary }
import ./rules/season { Season }

// The area `:unsent` is the one that outlasts a crash of the browser.
live own = storage.slot("diary", Diary(), area: :unsent)

pub live diary = @own.value
pub live season = Season(@diary.rounds, @diary.levels)
