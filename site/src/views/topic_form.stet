import ../rules/topic_draft { Problem, TopicDraft }
import ../rules/topics
import ../store
import ./form_sheet { FormSheet }

pub view TopicForm(start: TopicDraft, on.close) {
  var draft = start
  var problem: Text? = none

  task forget_problem {
    restart on @draft

    @problem = none
  }

  fn save() {
    filled_in = @draft
    store.change(diary => filled_in.save(edit diary)) catch refusal {
      @problem = explain(refusal)
      return
    }

    on.close()
  }

  <FormSheet
    title={if start.original is none { "New topic" } else { "Rename or re-date" }}
    submit_label="Save topic"
    is_changed={@draft != start}
    problem={@problem}
    on.submit={save()}
    on.close={on.close()}
  >
    <label>
      "Short name"
      <input placeholder="A few words, not the whole resolution" value={edit @draft.name}/>
    </label>
    <label>"First day" <input type="date" value={edit @draft.first_day}/></label>
    <p class="muted">
      "It runs until the next topic begins. Rounds on its days count for it, whenever you log them."
    </p>
  </FormSheet>
}

fn explain(problem: Problem) -> Text {
  match problem {
    :fault(:no_name) => "Give the topic a name."
    :fault(:reserved_name) => "A topic can't be named “{topics.earlier_name}” or “{topics.whole_season_name}”, since the page uses those names."
    :fault(:name_taken(other)) => "Another topic is already named “{other.name}”."
    :fault(:day_taken(other)) => "“{other.name}” already starts on that day."
    :no_day => "Enter the topic's first day."
    :changed_elsewhere => "This topic was changed in another tab. Cancel, and start again."
  }
}
