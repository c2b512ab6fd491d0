// The topic that this tab has chosen, and the records that are counted in it.
import json { Json }
import storage
import ./rules/periods { Scope }
import ./rules/ranking
import ./store

// A choice is only good for the diary that it was made in.
data SavedChoice { scope: Scope, diary: (Bool, Int) }

SavedChoice is Json { diary as "identity" }

// Tabs have always saved the diary as a pair: whether it's the sample, and if not,
// `times_replaced`.
fn as_saved(scope: Scope) -> SavedChoice {
  match store.diary_id {
    :sample => SavedChoice { scope, diary: (true, 0) }
    :own(times_replaced) => SavedChoice { scope, diary: (false, times_replaced) }
  }
}

// It's none until one is made, and the tab shows today's topic.
live choice = storage.slot<SavedChoice?>("choice", none, area: :session, shows_notice: false)

// A tab may be left open until the next topic begins.
var calendar_day = store.today()

task follow_calendar {
  loop {
    await sleep(1m)
    @calendar_day = store.today()
  }
}

pub live offered = periods.offered(store.diary.topics, store.diary.rounds, @calendar_day)

live chosen = @offered.first_where(it => @choice.value == as_saved(it.scope))

// A choice that has lapsed stays that way, even if "Earlier" or its diary comes back.
task forget_choice {
  run while @choice.value is not none and @chosen is none

  @choice.set(none)
}

pub fn choose(scope: Scope) { @choice.set(as_saved(scope)) }

pub live period = @chosen else periods.on(@calendar_day, store.diary.topics)
pub live is_topic_chosen = @period.scope != :whole_season

// The part of the season that's chosen. Records, rankings and verdicts are read from this.
pub live counted = store.season.during(@period)
pub live standings = ranking.rank(store.diary.arguments, @counted)
pub live short_list = ranking.short_list(@standings)
