import unicode

// Whether two names that were typed differ only in their capitals, or the spaces around them.
pub fn is_same_name(a: Str, b: Str) -> Bool { unicode.name_key(a) == unicode.name_key(b) }
