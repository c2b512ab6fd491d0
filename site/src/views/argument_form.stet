import router
import ../rules/argument_draft { ArgumentDraft, Problem }
import ../store
import ./form_sheet { FormSheet }
import ./undo

// It has no `draft_saver`, since its message follows the draft and the diary, and not the last
// save.
pub view ArgumentForm(start: ArgumentDraft, on.close) {
  var draft = start
  var was_sent = false
  live is_merge = @draft.is_merge(store.diary)
  live problem = @draft.problem(store.diary)
  live shown_problem = if @was_sent or @problem == :stale { @problem } else { none }

  fn save() {
    @was_sent = true
    if @problem is not none { return }

    // A round that came back after a merge would name an argument that has gone.
    if @is_merge { undo.withdraw() }
    filled_in = @draft
    id = store.change(diary => filled_in.save(edit diary))
    on.close()
    if id != start.original?.id { router.push("#arguments/{id}") }
  }

  <FormSheet
    title={if start.original is none { "Add an argument" } else { "Rename or merge" }}
    submit_label={if @is_merge { "Merge" } else { "Save argument" }}
    is_changed={@draft != start}
    problem={@shown_problem.map(explain)}
    on.submit={save()}
    on.close={on.close()}
  >
    <label>"Name" <input value={edit @draft.title}/></label>
    if @is_merge {
      <p class="alert warning" role="status">
        "Another argument has that name. Merging moves this one's rounds and answers there, and can't be undone."
      </p>
    } else if start.original is not none {
      <p class="muted">
        "If you've logged one argument under two names, type the other name to merge them."
      </p>
    }
  </FormSheet>
}

fn explain(problem: Problem) -> Text {
  match problem {
    :no_title => "Give the argument a name."
    :stale => "This argument was merged or deleted in another tab."
  }
}
