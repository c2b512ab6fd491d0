// The topics that a season is divided into.
import time { Date }
import unicode
import ./names { is_same_saved_name }

// A topic runs until the next begins. A round doesn't name its topic, which follows from its day.
pub data Topic { key id: Int, name: Text, first_day: Date }

// These are offered beside the topics, so no topic can have either name.
pub const earlier_name = "Earlier"
pub const whole_season_name = "Whole season"

// Why a topic can't be added to some others. A case that holds a topic holds the one in the way.
pub type Fault = no_name | reserved_name | name_taken(Topic) | day_taken(Topic)

pub spec fn fits(name: Str, first_day: Date, others: [Topic]) -> Bool {
  not unicode.trim(name).is_empty()
    and not is_same_saved_name(name, "Earlier")
    and not is_same_saved_name(name, "Whole season")
    and every other in others {
      not is_same_saved_name(other.name, name) and other.first_day != first_day
    }
}

// The form and Restore both ask this.
pub fn check(name: Str, first_day: Date, others: [Topic]) fails Fault {
  claim succeeds == fits(name, first_day, others)

  if unicode.trim(name).is_empty() { fail Fault.no_name }
  if is_same_saved_name(name, earlier_name) or is_same_saved_name(name, whole_season_name) {
    fail Fault.reserved_name
  }

  if others.first_where(it => is_same_saved_name(it.name, name)) is some(other) {
    fail Fault.name_taken(other)
  }

  if others.first_where(it => it.first_day == first_day) is some(other) {
    fail Fault.day_taken(other)
  }
}

pub spec fn all_fit(topics: [Topic]) -> Bool {
  every at, topic in topics { fits(topic.name, topic.first_day, topics[..at]) }
}
