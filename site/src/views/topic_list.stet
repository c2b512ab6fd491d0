import icons { Icon }
import ../rules/periods { Period }
import ../rules/topic_draft { TopicDraft }
import ../rules/topics { Topic }
import ../store
import ./controls { IconButton }
import ./figures
import ./removals
import ./topic_form { TopicForm }

// The topics in the order that they run, to add to, change and delete.
pub view TopicList() {
  var opened: TopicDraft? = none
  live all = periods.all(store.diary.topics)

  <div class="panel stack topic-list">
    if store.diary.topics.is_empty() {
      <p class="muted">
        "Give each topic a name and a first day, and you can prepare one at a time."
      </p>
    } else {
      <ul class="list">
        for at, period in @all key period.scope {
          :topic(id) = period.scope else continue
          topic = store.diary.topics.first_where(it => it.id == id) else continue
          <Row
            topic={topic}
            period={period}
            heir={@all[at - 1].name}
            on.edit={@opened = TopicDraft.editing(topic)}
          />
        }
      </ul>
    }
    <div class="row">
      <button on.click={@opened = TopicDraft {}}><Icon name={icons.plus}/>"Add a topic"</button>
    </div>
  </div>
  if @opened is some(start) { <TopicForm start={start} on.close={@opened = none}/> }
}

// `heir` names the period before, which gets the topic's days if it's deleted.
view Row(topic: Topic, period: Period, heir: Text, on.edit) {
  <li>
    <div>{topic.name}<small>{days_of(period)}</small></div>
    <span class="row-buttons">
      <IconButton verb="Edit" subject="topic {topic.name}" on.click={on.edit()}>
        <Icon name={icons.pencil}/>
      </IconButton>
      <IconButton
        verb="Delete"
        subject="topic {topic.name}"
        on.click={removals.delete_topic(topic, heir)}
      >
        <Icon name={icons.trash_2}/>
      </IconButton>
    </span>
  </li>
}

pub fn days_of(period: Period) -> Text {
  figures.days(period.first_day, period.end?.plus_days(-1)) else ""
}
