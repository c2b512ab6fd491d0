// An argument as it's being added or renamed. Giving it another argument's name merges the two.
import unicode
import ./diary { Diary }
import ./playbook { Argument }

// `original` is the argument that's being renamed, as it was when the draft began.
pub data ArgumentDraft { original: Argument? = none, title: Text = "" }

pub type Problem = no_title | stale

pub fn ArgumentDraft.editing(argument: Argument) -> ArgumentDraft {
  ArgumentDraft { original: argument, title: argument.title }
}

pub fn ArgumentDraft.problem(self, diary: Diary) -> Problem? {
  if @original is some(original) and diary.argument(original.id) is none { return :stale }
  if unicode.trim(@title).is_empty() { :no_title } else { none }
}

pub fn ArgumentDraft.is_merge(self, diary: Diary) -> Bool {
  original = @original else return false
  diary.argument_titled(@title, renamed_id: original.id) is some(namesake)
    and namesake.id != original.id
}

// Returns the id that the argument has afterward. The form asks for `problem` first, so this
// refuses nothing, and an argument that has gone since is left that way.
pub fn ArgumentDraft.save(self, edit diary: Diary) -> Int {
  claim diary.has_no_new_lookalikes(old diary)

  // It merges just when the form warned that it would.
  claim if @original is some(original) and @problem(old diary) is none {
    (result != original.id) == @is_merge(old diary)
  }

  match @original {
    some(original) => diary.rename_argument(original.id, @title)
    none => diary.find_or_add_argument(@title)
  }
}
