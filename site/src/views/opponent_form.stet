import ../rules/opponent_draft { OpponentDraft, Problem }
import ../store
import ./form_sheet { FormSheet, draft_saver }

// Renames a pair. Giving them another pair's name merges the two.
pub view OpponentForm(start: OpponentDraft, on.close) {
  var draft = start
  live saver = draft_saver(@draft.name, explain)
  live merged_level = @draft.merged_level(store.diary)

  task follow_other_tabs {
    restart on store.diary.rounds

    @draft.follow(store.diary)
  }

  <FormSheet
    title="Rename or merge"
    submit_label={if @merged_level is none { "Save name" } else { "Merge" }}
    is_changed={@draft.name != start.name}
    problem={@saver.problem}
    on.submit={if @saver.save(@draft, OpponentDraft.save) is not none { on.close() }}
    on.close={on.close()}
  >
    <label>"Name" <input value={edit @draft.name}/></label>
    if @merged_level is some(level) {
      <p class="alert warning" role="status">
        "Your log already has “{@draft.new_name(store.diary)}”. Merging “{start.original}” with them can't be undone. The pair will start as {level.label}."
      </p>
    } else {
      <p class="muted">
        "Every round against “{start.original}” gets this name. If you've logged one pair under two names, type the other name to merge them."
      </p>
    }
  </FormSheet>
}

fn explain(problem: Problem) -> Text {
  match problem {
    :no_name => "Give the pair a name."
    :stale => "This pair was renamed, merged or removed in another tab. Cancel, and start again."
  }
}
