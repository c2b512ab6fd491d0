import unicode

// Whether two names that were typed differ only in their capitals, or the spaces around them.
pub fn is_same_name(a: Str, b: Str) -> Bool { unicode.name_key(a) == unicode.name_key(b) }

// A name that's typed is matched with the same name, or else is saved without the spaces around it.
pub spec fn is_typed_as(saved: Str, typed: Str) -> Bool {
  is_same_name(saved, typed) or saved == unicode.trim(typed)
}

// Splits text at every kind of line break, since word processors have their own.
pub fn lines_of(text: Str) -> List<Text> {
  var plain = Text(text)
  for line_break in ["\r\n", "\r", "\u{b}", "\u{c}", "\u{85}", "\u{2028}", "\u{2029}"] {
    plain = plain.replace(line_break, "\n")
  }

  plain.split('\n').list().map(line => Text(line))
}

expect lines_of("a, b;\tc") == ["a, b;\tc"]
expect lines_of("a\r\nb\rc\u{b}d\u{2028}e\n") == ["a", "b", "c", "d", "e", ""]
