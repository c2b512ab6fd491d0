import router
import unicode
import ../rules/playbook { Argument }
import ../store
import ./form_sheet { FormSheet }
import ./undo

// Names a new argument, or renames `existing`. Giving it another argument's name merges the two.
pub view ArgumentForm(existing: Argument?, on.close) {
  var title: Text = existing?.title else ""
  var was_sent = false
  live is_blank = unicode.trim(@title).is_empty()
  live is_gone = existing is some(argument) and store.diary.argument(argument.id) is none
  live namesake = store.diary.argument_titled(@title, renamed_id: existing?.id)
  live is_merge = existing is not none and @namesake is not none and @namesake?.id != existing?.id
  live problem: Text? = if @is_gone {
    "This argument was merged or deleted in another tab."
  } else if @was_sent and @is_blank {
    "Give the argument a name."
  } else {
    none
  }

  fn save() {
    @was_sent = true
    if @problem is not none { return }

    // A round that came back after a merge would name an argument that has gone.
    if @is_merge { undo.withdraw() }
    (typed, existing_id) = (@title, existing?.id)
    id = store.change(diary => match existing_id {
      some(renamed) => diary.rename_argument(renamed, typed)
      none => diary.find_or_add_argument(typed)
    })

    on.close()
    if id != existing_id { router.push("#arguments/{id}") }
  }

  <FormSheet
    title={if existing is none { "Add an argument" } else { "Rename or merge" }}
    submit_label={if @is_merge { "Merge" } else { "Save argument" }}
    is_changed={@title != (existing?.title else "")}
    problem={@problem}
    on.submit={save()}
    on.close={on.close()}
  >
    <label>"Name" <input value={edit @title}/></label>
    if @is_merge {
      <p class="alert warning" role="status">
        "Another argument has that name. Merging moves this one's rounds and answers there, and can't be undone."
      </p>
    } else if existing is not none {
      <p class="muted">
        "If you've logged one argument under two names, type the other name to merge them."
      </p>
    }
  </FormSheet>
}
