// Small parts that several screens share.
import widgets/combobox
import ../rules/names { saved_key }
import ./form_sheet { clear_of_buttons }

pub view Choice<T: Copy + Equal + Owned>(
  legend: Str,
  name: HtmlName,
  options: [T],
  chosen: T?,
  on.pick: T,
  label: view(T),
) {
  <fieldset class="choice">
    <legend>{legend}</legend>
    for i, option in options key i {
      <label>
        <input type="radio" name={name} checked={chosen == option} on.change={on.pick(option)}/>
        label(option)
      </label>
    }
  </fieldset>
}

pub view IconButton(verb: Str, subject: Str, children: view(), ...button) {
  <button class="icon ghost small" aria-label="{verb} {subject}" data-tip={verb} ...>
    children()
  </button>
}

// A text field that suggests the names that have been typed before.
pub view NameField(label: Str, edit name: Text, known: [Text]) {
  live distinct = Map.of(known, it => (saved_key(it), it)).values()
  live matches = @distinct.filter(it => not it.is_empty() and names.is_suggested(it, @name))

  <label>
    {label}
    <combobox.Combobox
      text={@name}
      options={@matches.sorted()}
      no_options=""
      placement={clear_of_buttons}
      on.input={@name = value}
      on.pick={@name = value}
    >
      view row(option) { {option} }
    </combobox.Combobox>
  </label>
}
