import text_search
import unicode

// Whether two names that were typed differ only in their capitals, or the spaces around them.
pub fn is_same_name(a: Str, b: Str) -> Bool { unicode.name_key(a) == unicode.name_key(b) }

// Whether they differ only in those ways, or in their spacing, or in whether their quotation marks
// are curly. An older diary may have two such names, so this is only for matching what's typed.
pub fn look_alike(a: Str, b: Str) -> Bool { look(a) == look(b) }

pub fn look(name: Str) -> Text { plain(unicode.name_key(name)) }

pub fn is_suggested(name: Str, typed: Str) -> Bool {
  text_search.contains(plain(name), plain(typed))
}

// The text with one ordinary space for each run of spaces, and with straight quotation marks.
fn plain(text: Str) -> Text {
  var typed = "", is_after_space = false
  for char in text.chars {
    match char {
      '\u{2018}'..='\u{201b}' => typed.add("'")
      '\u{201c}'..='\u{201f}' => typed.add("\"")
      _ if char.is_space() => if not is_after_space { typed.add(" ") }
      else => typed.push_char(char)
    }

    is_after_space = char.is_space()
  }

  typed
}

test look_alike {
  "Oak AB", " oak \u{a0}\t\u{3000}AB"      => true
  "Oak AB", "Oak\u{202f}AB"                => true
  `Won't 'go' "free"`, "WON’T ‘GO’ “FREE”" => true
  `'go' "free"`, "‚go‘ „free“"             => true
  "Oak AB", "OakAB"                        => false
  "Oak AB", "Oak A/B"                      => false
  "Won't", "Wont"                          => false
  "Won't", "Won`t"                         => false
  `"Free"`, "‘Free’"                       => false
  "Tax-free", "Tax–free"                   => false
}

// A name that's typed is matched with one that looks like it, or else is saved without the spaces
// around it.
pub spec fn is_typed_as(saved: Str, typed: Str) -> Bool {
  look_alike(saved, typed) or saved == unicode.trim(typed)
}

// Splits text at every kind of line break, since word processors have their own.
pub fn lines_of(text: Str) -> List<Text> {
  var plain = Text(text)
  for line_break in ["\r\n", "\r", "\u{b}", "\u{c}", "\u{85}", "\u{2028}", "\u{2029}"] {
    plain = plain.replace(line_break, "\n")
  }

  plain.split('\n').list().map(line => Text(line))
}

expect lines_of("a, b;\tc") == ["a, b;\tc"]
expect lines_of("a\r\nb\rc\u{b}d\u{2028}e\n") == ["a", "b", "c", "d", "e", ""]
