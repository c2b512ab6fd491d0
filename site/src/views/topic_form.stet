import ../rules/topic_draft { Problem, TopicDraft }
import ../rules/topics
import ./form_sheet { FormSheet, draft_saver }

pub view TopicForm(start: TopicDraft, on.close) {
  var draft = start
  live saver = draft_saver(@draft, explain)

  <FormSheet
    title={if start.original is none { "New topic" } else { "Rename or re-date" }}
    submit_label="Save topic"
    is_changed={@draft != start}
    problem={@saver.problem}
    on.submit={if @saver.save(@draft, TopicDraft.save) is not none { on.close() }}
    on.close={on.close()}
  >
    <label>
      "Short name"
      <input placeholder="A few words, not the whole resolution" value={edit @draft.name}/>
    </label>
    <label>"First day" <input type="date" value={edit @draft.first_day}/></label>
    <p class="muted">
      "It runs until the next topic begins. Rounds on its days count for it, whenever you log them."
    </p>
  </FormSheet>
}

fn explain(problem: Problem) -> Text {
  match problem {
    :fault(:no_name) => "Give the topic a name."
    :fault(:reserved_name) => "A topic can't be named “{topics.earlier_name}” or “{topics.whole_season_name}”, since the page uses those names."
    :fault(:name_taken(other)) => "Another topic is already named “{other.name}”."
    :fault(:day_taken(other)) => "“{other.name}” already starts on that day."
    :no_day => "Enter the topic's first day."
    :stale => "This topic was changed in another tab. Cancel, and start again."
  }
}
