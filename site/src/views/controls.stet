// Small parts that several screens share.
import router
import widgets/combobox
import widgets/dialog
import widgets/floating
import ../rules/names { saved_key }
import ../store

// Keeps a field's suggestions off the buttons at the foot of a FormSheet.
pub const clear_of_buttons = floating.Placement { window_padding: 66 }

const replaced_message = "Another tab has restored or erased your diary, so this can't be saved. Copy what you need, and start again."

// This runs from a press among a form's fields to its release. Nothing there may move meanwhile, or
// the click would miss. A tap sends these two events too, after the finger has lifted.
pub action press() {
  restart if running

  await Window.wait_for(["mouseup"])
}

// A form in a sheet at the side of the window. It asks before it throws away any changes, and is
// only submitted to the diary that it was opened in, since another has other things under its ids.
pub view FormSheet(
  title: Str,
  submit_label: Str,
  is_changed: Bool,
  problem: Str?,
  on.submit,
  on.close,
  children: view(),
) {
  var opened_in = store.diary_id
  live shown_problem: Text? = if store.diary_id != @opened_in { replaced_message } else { problem }

  action close() {
    skip if running

    if not is_changed or await confirm_discard() { await on.close() }
  }

  task guard_reload {
    run while is_changed

    await router.ask_before_leaving("Discard your changes?")
  }

  <dialog.Sheet side={:right} class="form-sheet" aria-label={title} on.close={close()}>
    <form on.submit={if not store.is_replaced(@opened_in) { on.submit() }}>
      <h2>{title}</h2>
      <div class="fields" on.mousedown={press()}>children()</div>
      <footer>
        if @shown_problem is some(message) { <p class="danger" role="alert">{message}</p> }
        <button type="button" on.click={close()}>"Cancel"</button>
        <button class="primary">{submit_label}</button>
      </footer>
    </form>
  </dialog.Sheet>
}

fn confirm_discard() -> Bool {
  await dialog.confirm(
    "Discard your changes?",
    accept: "Discard",
    decline: "Keep editing",
    is_destructive: true,
  )
}

pub view Choice<T: Copy + Equal + Owned>(
  legend: Str,
  name: HtmlName,
  options: [T],
  chosen: T?,
  on.pick: T,
  label: view(T),
) {
  <fieldset class="choice">
    <legend>{legend}</legend>
    for i, option in options key i {
      <label>
        <input type="radio" name={name} checked={chosen == option} on.change={on.pick(option)}/>
        label(option)
      </label>
    }
  </fieldset>
}

pub view IconButton(verb: Str, subject: Str, children: view(), ...button) {
  <button class="icon ghost small" aria-label="{verb} {subject}" data-tip={verb} ...>
    children()
  </button>
}

// A text field that suggests the names that have been typed before.
pub view NameField(label: Str, edit name: Text, known: [Text]) {
  live distinct = Map.of(known, it => (saved_key(it), it)).values()
  live matches = @distinct.filter(it => not it.is_empty() and names.is_suggested(it, @name))

  <label>
    {label}
    <combobox.Combobox
      text={@name}
      options={@matches.sorted()}
      no_options=""
      placement={clear_of_buttons}
      on.input={@name = value}
      on.pick={@name = value}
    >
      view row(option) { {option} }
    </combobox.Combobox>
  </label>
}
