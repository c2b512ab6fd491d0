// Adding, changing and deleting a topic.
part of diary

// Adds the topic, or replaces the one that has its id.
pub fn Diary.put_topic(edit self, topic: Topic) {
  @next_id = max(@next_id, topic.id + 1)
  match @topics.find_where(other => other.id == topic.id) {
    some(at) => @topics[at] = topic
    none => @topics.push(topic)
  }
}

pub fn Diary.remove_topic(edit self, id: Int) {
  claim @is_same_but_for_topics(old self)
  claim @topics == (old @topics).filter(topic => topic.id != id)

  @topics.retain(topic => topic.id != id)
}

// Ratings, chances and versions are worked out from these alone.
pub spec fn Diary.is_same_but_for_topics(self, before: Diary) -> Bool {
  identical(self, Diary { ..before, topics: @topics, next_id: @next_id })
}
