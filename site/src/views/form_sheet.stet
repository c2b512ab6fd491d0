// What every form shares.
import router
import widgets/dialog
import widgets/floating
import ../rules/diary { Diary }
import ../store

// Keeps a field's suggestions off the buttons at the foot of a FormSheet.
pub const clear_of_buttons = floating.Placement { window_padding: 66 }

const replaced_message = "Another tab has restored or erased your diary, so this can't be saved. Copy what you need, and start again."

// A form in a sheet at the side of the window. It asks before it throws away any changes, and is
// only submitted to the diary that it was opened in, since another has other things under its ids.
pub view FormSheet(
  title: Str,
  submit_label: Str,
  is_changed: Bool,
  problem: Str?,
  on.submit,
  on.close,
  on.press_in_fields,
  children: view(),
) {
  var opened_in = store.diary_id
  live shown_problem: Text? = if store.diary_id != @opened_in { replaced_message } else { problem }

  action close() {
    skip if running

    if not is_changed or await confirm_discard() { await on.close() }
  }

  task guard_reload {
    run while is_changed

    await router.ask_before_leaving("Discard your changes?")
  }

  <dialog.Sheet side={:right} class="form-sheet" aria-label={title} on.close={close()}>
    <form on.submit={if not store.is_replaced(@opened_in) { on.submit() }}>
      <h2>{title}</h2>
      <div class="fields" on.mousedown={on.press_in_fields()}>children()</div>
      <footer>
        if @shown_problem is some(message) { <p class="danger" role="alert">{message}</p> }
        <button type="button" on.click={close()}>"Cancel"</button>
        <button class="primary">{submit_label}</button>
      </footer>
    </form>
  </dialog.Sheet>
}

fn confirm_discard() -> Bool {
  await dialog.confirm(
    "Discard your changes?",
    accept: "Discard",
    decline: "Keep editing",
    is_destructive: true,
  )
}

// Saves a form's draft in the open diary. If that's refused, `problem` says why until `typed`
// changes.
pub helper draft_saver<T: Copy + Equal + Owned, Problem>(typed: T, explain: fn(Problem) -> Text) {
  pub var problem: Text? = none

  task forget_problem {
    restart on typed

    @problem = none
  }

  // Returns what `write` did, or none if it refused.
  pub fn save<Draft, Saved: Owned>(
    draft: Draft,
    write: pure fn(Draft, edit Diary) -> Saved fails Problem,
  ) -> Saved? {
    store.change(diary => write(draft, edit diary)) catch refusal {
      @problem = explain(refusal)
      return none
    }
  }
}
