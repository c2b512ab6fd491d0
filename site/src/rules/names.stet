// When two names are the same. Saved names are told apart more finely than typed ones are matched,
// since an older diary may have two that look alike, and has to keep both.
import text_search
import unicode

// Saved names are one name if they differ only in their capitals, or the spaces around them.
pub fn saved_key(name: Str) -> Text {
  // Starting levels are saved under these keys, and the specs of the ratings rely on them.
  claim result == unicode.name_key(name)

  unicode.name_key(name)
}

pub fn is_same_saved_name(a: Str, b: Str) -> Bool { saved_key(a) == saved_key(b) }

// A typed name also matches one that looks like it, with other spacing or quotation marks.
pub fn typed_key(name: Str) -> Text { with_plain_marks(saved_key(name)) }

pub fn is_same_typed_name(a: Str, b: Str) -> Bool { typed_key(a) == typed_key(b) }

// What a typed name means: the one that's saved under it, or else the oldest that looks like it.
// One that's being renamed isn't matched by its look, so that it can be respelled.
pub fn meant_by<T: Copy + Owned>(
  typed: Str,
  known: [T],
  name_of: fn(T) -> Str,
  is_renamed: fn(T) -> Bool,
  oldest_of: fn([T]) -> T?,
) -> T? {
  // This runs as each letter is typed, so the whole list is only gone through once.
  wanted = typed_key(typed)
  alike = known.filter(it => typed_key(name_of(it)) == wanted)
  alike.first_where(it => is_same_saved_name(name_of(it), typed))
    else oldest_of(alike.filter(it => not is_renamed(it)))
}

pub fn is_suggested(name: Str, typed: Str) -> Bool {
  text_search.contains(with_plain_marks(name), with_plain_marks(typed))
}

// The text with one ordinary space for each run of spaces, and with straight quotation marks.
fn with_plain_marks(text: Str) -> Text {
  var typed = "", is_after_space = false
  for char in text.chars {
    match char {
      '\u{2018}'..='\u{201b}' => typed.add("'")
      '\u{201c}'..='\u{201f}' => typed.add("\"")
      _ if char.is_space() => if not is_after_space { typed.add(" ") }
      else => typed.push_char(char)
    }

    is_after_space = char.is_space()
  }

  typed
}

test is_same_typed_name {
  "Oak AB", " oak \u{a0}\t\u{3000}AB"      => true
  "Oak AB", "Oak\u{202f}AB"                => true
  `Won't 'go' "free"`, "WON’T ‘GO’ “FREE”" => true
  `'go' "free"`, "‚go‘ „free“"             => true
  "Oak AB", "OakAB"                        => false
  "Oak AB", "Oak A/B"                      => false
  "Won't", "Wont"                          => false
  "Won't", "Won`t"                         => false
  `"Free"`, "‘Free’"                       => false
  "Tax-free", "Tax–free"                   => false
}

// A name that's typed is matched with one that looks like it, or else is saved without the spaces
// around it.
pub spec fn is_typed_as(saved: Str, typed: Str) -> Bool {
  is_same_typed_name(saved, typed) or saved == unicode.trim(typed)
}

// Splits text at every kind of line break, since word processors have their own.
pub fn lines_of(text: Str) -> List<Text> {
  var unified = Text(text)
  for line_break in ["\r\n", "\r", "\u{b}", "\u{c}", "\u{85}", "\u{2028}", "\u{2029}"] {
    unified = unified.replace(line_break, "\n")
  }

  unified.split('\n').list().map(line => Text(line))
}

expect lines_of("a, b;\tc") == ["a, b;\tc"]
expect lines_of("a\r\nb\rc\u{b}d\u{2028}e\n") == ["a", "b", "c", "d", "e", ""]
