// What Restore makes of a backup, which may have been edited by hand. It asks more of one than of a
// saved diary, since refusing a file loses nothing.
import ./diary { Diary }
import ./names { is_same_saved_name }
import ./topics { Fault, Topic }

// That leaves half of the ids, which nobody could use up through the page.
const max_id = Int.max_value() / 2

pub type Refusal = out_of_ids | same_name(Text, Text) | bad_topic(Topic, Fault)

pub fn accept(backup: Diary) -> Diary {
  claim succeeds
    == (backup.has_ids_up_to(max_id)
      and has_distinct_arguments(backup)
      and topics.all_fit(backup.topics))
  claim if succeeds { result.is_mended(backup) }

  if not backup.has_ids_up_to(max_id) { fail Refusal.out_of_ids }
  for at, argument in backup.arguments {
    if backup.arguments[..at].first_where(it => is_same_saved_name(it.title, argument.title))
        is some(first) {
      fail Refusal.same_name(first.title, argument.title)
    }
  }

  for at, topic in backup.topics {
    topics.check(topic.name, topic.first_day, backup.topics[..at]) catch fault {
      fail Refusal.bad_topic(topic, fault)
    }
  }

  var mended = copy backup
  mended.mend()
  mended
}

spec fn has_distinct_arguments(diary: Diary) -> Bool {
  every later, argument in diary.arguments {
    every earlier in 0..later {
      not is_same_saved_name(diary.arguments[earlier].title, argument.title)
    }
  }
}
