// A field for several phrases, shown as chips. A line is one phrase, whatever punctuation it has.
// It stands in for combobox.MultiSelect, which ends an entry at a comma, and borrows its look.
import browser
import unicode
import widgets/combobox
import ../rules/names { lines_of }
import ./form_sheet { clear_of_buttons }

// The lines are as they were entered, so some may be blank or repeated. `corrected` is the phrase
// that they replace.
pub data Entry { lines: List<Text>, corrected: Text? }

// The form calls this at a press among its fields, and it runs until the release. Nothing there may
// move meanwhile, or the click would miss. A tap sends these two events too, after the finger has
// lifted.
pub action press() {
  restart if running

  await Window.wait_for(["mouseup"])
}

// `text` is what's been typed and not yet entered. `correcting` is the phrase that's back in the
// field to be corrected, which stays chosen meanwhile.
pub view PhrasesField(
  id: HtmlName,
  label: Str,
  chosen: [Text],
  known: [Text],
  edit text: Text,
  edit correcting: Text?,
  on.enter: Entry,
  on.remove: Text,
) {
  var announcement = ""
  var was_left = false
  live chips = chosen.filter(it => it != @correcting)
  live search = unicode.trim(@text)
  live matches = known.filter(it => not @chips.has(it) and names.is_suggested(it, @search))
  live list = combobox.choices(@matches, on.pick: enter([value]))

  // Leaving the field ends the entry, but that moves what's below, so it waits for any press.
  task end_once_left {
    run while @was_left and not press.running

    end_entry()
  }

  fn reset() {
    (@text, @correcting) = ("", none)
    @list.close()
  }

  fn has_entry() -> Bool { not @search.is_empty() or @correcting is not none }

  fn enter(lines: List<Text>) {
    on.enter(Entry { lines, corrected: @correcting })
    @announcement = "Added: {lines.join(". ")}"
    reset()
  }

  fn end_entry() {
    if not @search.is_empty() {
      enter([@text])
    } else if @correcting is some(rubbed_out) {
      remove(rubbed_out)
      reset()
    }
  }

  fn correct(phrase: Text) {
    end_entry()
    (@text, @correcting) = (phrase, phrase)
    Window.focus(id)
  }

  fn remove(phrase: Str) {
    on.remove(phrase)
    @announcement = "Removed: {phrase}"
  }

  fn remove_chip(phrase: Str) {
    remove(phrase)
    Window.focus(id)
  }

  // Left to itself, the browser would run several lines into one.
  fn paste(event: TextEvent) {
    (from, to) = event.selection else (@text.size, @text.size)
    lines = lines_of("{@text[..from]}{event.text}{@text[to..]}")
    if lines.size == 1 { return }

    event.prevent_default()
    enter(lines)
  }

  // The field itself comes after the last chip.
  fn focus_chip(index: Int) {
    Window.focus_match(":has(> #{id}) :is(.chip-remove, input)", index)
  }

  fn press_in_field(event: KeyEvent) {
    if @list.press(event) { return }
    match event.key {
      "Enter" if has_entry() => end_entry()
      "Escape" if @correcting is not none => reset()
      "Backspace" if @text.is_empty() and not event.repeat => correct(@chips.last() else return)
      "ArrowLeft" if not has_entry() and not @chips.is_empty() => focus_chip(@chips.size - 1)
      else => return
    }

    event.prevent_default()
  }

  fn press_on_chip(event: KeyEvent, index: Int, phrase: Text) {
    match event.key {
      "ArrowLeft" if index > 0 => focus_chip(index - 1)
      "ArrowRight" => focus_chip(index + 1)
      "Backspace" => correct(phrase)
      "Delete" => remove_chip(phrase)
      else => return
    }

    event.prevent_default()
  }

  <label for={id}>{label}</label>
  <div class="multi-select">
    for i, phrase in @chips key phrase {
      // If a press took the focus, that would end the entry, and move the chips before the click.
      <span
        class="chip"
        on.mousedown={event.prevent_default()}
        on.keydown={press_on_chip(event, i, phrase)}
      >
        <button type="button" tabindex="-1" on.click={correct(phrase)}>{phrase}</button>
        <button
          type="button"
          class="chip-remove"
          tabindex="-1"
          aria-label="Remove: {phrase}"
          on.click={remove_chip(phrase)}
        >
          "×"
        </button>
      </span>
    }
    <input
      id={id}
      role="combobox"
      autocomplete="off"
      placeholder="Pick one, or type a new one"
      aria-autocomplete="list"
      aria-expanded={@list.is_showing}
      aria-controls={@list.id}
      aria-activedescendant={@list.active_id}
      value={edit @text}
      on.input={@list.start_over()}
      on.click={@list.open()}
      on.keydown={press_in_field(event)}
      on.paste={paste(event)}
      on.focus={@was_left = false}
      on.blur={
        @list.close()

        // It's still the active element if they've only gone to another window.
        @was_left = document.active_element?.id != id
      }
    />
    <combobox.Listbox
      list={@list}
      placement={clear_of_buttons}
      no_options={if @search.is_empty() { "" } else { "Press Enter to add it." }}
    >
      view row(option) { {option} }
    </combobox.Listbox>
    <span class="sr-only" role="status">{@announcement}</span>
  </div>
}
