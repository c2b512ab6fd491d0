// A pair's name as it's being corrected.
import unicode
import ./diary { Diary }
import ./elo { Level }
import ./names { is_same_saved_name }
import ./round { Round }

// `original` is the name that they had when the draft began, and `seen` is the log as it last was.
pub data OpponentDraft { original: Text, name: Text, seen: List<Round>, was_renamed: Bool = false }

pub type Problem = no_name | stale

pub fn OpponentDraft.editing(name: Str, diary: Diary) -> OpponentDraft {
  OpponentDraft { original: name, name, seen: diary.rounds }
}

// Takes in another tab's change. A rename then counts even if a later change hides it.
pub fn OpponentDraft.follow(edit self, diary: Diary) {
  if diary.has_renamed(@original, @seen) { @was_renamed = true }
  @seen = diary.rounds
}

fn OpponentDraft.is_stale(self, diary: Diary) -> Bool {
  @was_renamed or diary.has_renamed(@original, @seen) or not diary.has_opponent(@original)
}

// The name that the pair would get.
pub fn OpponentDraft.new_name(self, diary: Diary) -> Text {
  diary.opponent_named(@name, round => round.is_against(@original))
}

// If saving would merge two pairs, this is the level that they'd start from.
pub fn OpponentDraft.merged_level(self, diary: Diary) -> Level? {
  claim (result is not none)
    == (not unicode.trim(@name).is_empty() and diary.would_merge(@original, @new_name(diary)))

  if unicode.trim(@name).is_empty() { return none }
  name = @new_name(diary)
  if is_same_saved_name(name, @original) or not diary.has_opponent(name) { return none }

  diary.level_once_renamed(@original, name)
}

pub fn OpponentDraft.save(self, edit diary: Diary) fails Problem {
  claim succeeds == (not @is_stale(old diary) and not unicode.trim(@name).is_empty())
  claim if fails { identical(diary, old diary) }
  claim diary.has_no_new_lookalikes(old diary)
  claim if succeeds {
    diary.is_renaming_of(old diary, @original, @new_name(old diary))
  }

  // The pair starts from the level that the form warned of, or with no warning, from its own.
  claim if succeeds {
    diary.levels.of_opponent(@new_name(old diary))
      == (@merged_level(old diary) else (old diary).levels.of_opponent(@original))
  }

  if @is_stale(diary) { fail Problem.stale }
  if unicode.trim(@name).is_empty() { fail Problem.no_name }
  name = @new_name(diary)
  diary.rename_opponent(@original, name)
}
