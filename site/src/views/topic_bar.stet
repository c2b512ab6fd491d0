// The choice of a topic, which Prep, Rounds, Arguments and an argument's screen share.
import icons { Icon }
import ../rules/periods { Scope }
import ../topic_choice
import ./topic_list { TopicList, days_of }

pub view TopicBar(can_manage: Bool) {
  var is_managing = false

  if can_manage or not topic_choice.offered.is_empty() {
    <div class="topic-bar">
      if not topic_choice.offered.is_empty() { <TopicSelect/> }
      if can_manage {
        <button
          class="ghost"
          aria-expanded={@is_managing}
          on.click={@is_managing = not @is_managing}
        >
          "Manage topics"<Icon name={icons.chevron_down}/>
        </button>
      }
    </div>
  }
  if can_manage and @is_managing { <TopicList/> }
}

view TopicSelect() {
  fn pick(picked: Str) {
    period = topic_choice.offered.first_where(it => value_of(it.scope) == picked) else return
    topic_choice.choose(period.scope)
  }

  <label>
    "Topic"
    <select value={value_of(topic_choice.period.scope)} on.change={pick(value)}>
      for period in topic_choice.offered key period.scope {
        <option value={value_of(period.scope)}>{period.name}</option>
      }
    </select>
  </label>
  <small class="muted wide-only">{days_of(topic_choice.period)}</small>
}

pub fn value_of(scope: Scope) -> Text {
  match scope {
    :whole_season => "whole-season"
    :earlier => "earlier"
    :topic(id) => "topic-{id}"
  }
}

// This ends a heading. It's empty for the whole season.
pub fn in_topic() -> Text {
  if topic_choice.is_topic_chosen { " in “{topic_choice.period.name}”" } else { "" }
}
