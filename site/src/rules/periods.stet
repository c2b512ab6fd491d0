// Divides the calendar among the topics, and says which part of it a tab is looking at.
import json { Json }
import time { Date }
import ./round { Round }
import ./topics { Topic }

// A topic is known by its id, so a choice outlasts its being renamed or re-dated.
pub type Scope = whole_season | earlier | topic(Int)

pub Scope is Json

// `end` is the day after its last. With none there, or for `first_day`, it's open on that side.
pub data Period { scope: Scope, name: Text, first_day: Date? = none, end: Date? = none }

pub const whole_season = Period { scope: :whole_season, name: topics.whole_season_name }

pub fn Period.has(self, day: Date) -> Bool {
  (@first_day else day) <= day and not (@end is some(end) and end <= day)
}

// It's the topic that began most recently on this day, or "Earlier" if none has begun.
pub spec fn Period.is_running(self, day: Date, known: [Topic]) -> Bool {
  match @scope {
    :whole_season => false
    :earlier => every topic in known { day < topic.first_day }
    :topic(id) => any topic in known {
      topic.id == id
        and topic.name == @name
        and topic.first_day <= day
        and every other in known { other.first_day <= topic.first_day or day < other.first_day }
    }
  }
}

// "Earlier", and then each topic in the order that they run.
pub fn all(known: [Topic]) -> List<Period> {
  claim result.size == known.size + 1
  claim every day: Date { result.count(period => period.has(day)) == 1 }
  claim every period in result {
    every day: Date { not period.has(day) or period.is_running(day, known) }
  }

  divide(known.sorted_by(topic => topic.first_day))
}

fn divide(in_order: [Topic]) -> List<Period> {
  proved require every later in 0..in_order.size {
    every earlier in 0..later { in_order[earlier].first_day <= in_order[later].first_day }
  }

  claim result.size == in_order.size + 1
  claim every day: Date { result.count(period => period.has(day)) == 1 }
  claim every period in result {
    every day: Date { not period.has(day) or period.is_running(day, in_order) }
  }

  var found = List<Period>(), latest = Period { scope: :earlier, name: topics.earlier_name }
  for at, topic in in_order {
    invariant latest.first_day == in_order.get(at - 1)?.first_day
    invariant latest.scope == (in_order.get(at - 1).map(it => Scope.topic(it.id)) else :earlier)
    invariant if at > 0 { latest.name == in_order[at - 1].name }

    // Each day before `latest` begins is in exactly one of those found, and no later day is in any.
    invariant every day: Date {
      found.count(period => period.has(day)) == if latest.has(day) { 0 } else { 1 }
    }

    invariant every period in found {
      every day: Date { not period.has(day) or period.is_running(day, in_order) }
    }

    found.push(Period { ..latest, end: topic.first_day })
    latest = Period { scope: :topic(topic.id), name: topic.name, first_day: topic.first_day }
  }

  found.push(latest)
  found
}

// With no topics, the season isn't divided.
pub fn on(day: Date, known: [Topic]) -> Period {
  claim result.has(day)
  claim if known.is_empty() { result == whole_season } else { all(known).has(result) }

  if known.is_empty() { return whole_season }
  all(known).first_where(period => period.has(day)) else panic("every day is in a period")
}

pub fn offered(known: [Topic], rounds: [Round], today: Date) -> List<Period> {
  claim if known.is_empty() { result.is_empty() } else { result.has(whole_season) }

  // No round is out of reach, and nor is today.
  claim if not known.is_empty() {
    result.has(on(today, known)) and every round in rounds { result.has(on(round.day, known)) }
  }

  claim every period in all(known) {
    if not known.is_empty() {
      result.has(period)
        == (period.scope != :earlier
          or period.has(today)
          or any round in rounds { period.has(round.day) })
    }
  }

  if known.is_empty() { return [] }
  all(known).filter(period => {
    period.scope != :earlier or period.has(today) or rounds.any(round => period.has(round.day))
  }) + [whole_season]
}
