// The choice of a topic, which Prep, Rounds, Arguments and an argument's screen share.
import icons { Icon }
import ../rules/periods { Scope }
import ../store
import ./topic_list { TopicList, days_of }

pub view TopicBar(can_manage: Bool) {
  var is_managing = false

  if can_manage or not store.offered.is_empty() {
    <div class="topic-bar">
      if not store.offered.is_empty() { <TopicSelect/> }
      if can_manage {
        <button
          class="ghost"
          aria-expanded={@is_managing}
          on.click={@is_managing = not @is_managing}
        >
          "Manage topics"<Icon name={icons.chevron_down}/>
        </button>
      }
    </div>
  }
  if can_manage and @is_managing { <TopicList/> }
}

view TopicSelect() {
  fn pick(picked: Str) {
    period = store.offered.first_where(it => value_of(it.scope) == picked) else return
    store.choose(period.scope)
  }

  <label>
    "Topic"
    <select value={value_of(store.period.scope)} on.change={pick(value)}>
      for period in store.offered key period.scope {
        <option value={value_of(period.scope)}>{period.name}</option>
      }
    </select>
  </label>
  <small class="muted wide-only">{days_of(store.period)}</small>
}

pub fn value_of(scope: Scope) -> Text {
  match scope {
    :whole_season => "whole-season"
    :earlier => "earlier"
    :topic(id) => "topic-{id}"
  }
}

// This ends a heading. It's empty for the whole season.
pub fn in_topic() -> Text {
  if store.is_topic_chosen { " in “{store.period.name}”" } else { "" }
}
