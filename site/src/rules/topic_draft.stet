// A topic as it's being added, renamed or re-dated.
import time { Date }
import unicode
import ./diary { Diary }
import ./topics { Fault, Topic }

// `original` is the topic that's being edited, as it was when the draft began.
pub data TopicDraft { original: Topic? = none, name: Text = "", first_day: Date? = none }

pub type Problem = no_day | fault(Fault) | stale

pub fn TopicDraft.editing(topic: Topic) -> TopicDraft {
  TopicDraft { original: topic, name: topic.name, first_day: topic.first_day }
}

spec fn TopicDraft.can_be_saved(self, known: [Topic]) -> Bool {
  (if @original is some(original) { known.has(original) })
    and @first_day is some(day)
    and topics.fits(unicode.trim(@name), day, known.filter(topic => topic.id != @original?.id))
}

spec fn TopicDraft.is_saved_as(self, topic: Topic) -> Bool {
  topic.name == unicode.trim(@name) and @first_day == topic.first_day
}

pub fn TopicDraft.save(self, edit diary: Diary) fails Problem {
  claim succeeds == @can_be_saved(old diary.topics)
  claim if fails { identical(diary, old diary) }
  claim diary.is_same_but_for_topics(old diary)

  // A new topic is added, an edited one keeps its id, and every other is as it was.
  claim if succeeds and @original is none {
    diary.topics.last() is some(added)
      and diary.topics == old diary.topics + [added]
      and @is_saved_as(added)
  }

  claim if succeeds and @original is some(original) {
    diary.topics.size == old diary.topics.size and every at, was in old diary.topics {
      now = diary.topics[at]
      if was == original { now.id == was.id and @is_saved_as(now) } else { now == was }
    }
  }

  // So the form never makes topics that Restore would refuse.
  claim if topics.all_fit(old diary.topics) { topics.all_fit(diary.topics) }

  if @original is some(original) and not diary.topics.has(original) { fail Problem.stale }

  name = unicode.trim(@name)
  if name.is_empty() { fail Problem.fault(:no_name) }
  first_day = @first_day else fail Problem.no_day
  others = diary.topics.filter(topic => topic.id != @original?.id)
  topics.check(name, first_day, others) catch fault { fail Problem.fault(fault) }
  id = @original?.id else diary.new_id()
  diary.put_topic(Topic { id, name, first_day })
}
