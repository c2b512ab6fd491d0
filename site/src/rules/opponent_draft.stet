// A pair's name as it's being corrected.
import unicode
import ./diary { Diary }
import ./elo { Level }
import ./names { is_same_name }

// `original` is the name that they had when the draft began.
pub data OpponentDraft { original: Text, name: Text }

pub table Problem | message: Str {
  no_name         | "Give the pair a name."
}

pub fn OpponentDraft.editing(name: Str) -> OpponentDraft { OpponentDraft { original: name, name } }

// If saving would merge two pairs, this is the level that they'd start from.
pub fn OpponentDraft.merged_level(self, diary: Diary) -> Level? {
  name = unicode.trim(@name)
  if name.is_empty() or is_same_name(name, @original) or not diary.has_opponent(name) {
    return none
  }

  diary.level_once_renamed(@original, name)
}

pub fn OpponentDraft.save(self, edit diary: Diary) fails Problem {
  name = unicode.trim(@name)
  if name.is_empty() { fail Problem.no_name }
  diary.rename_opponent(@original, name)
}
