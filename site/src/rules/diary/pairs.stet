// Starting levels, and renaming or merging a pair. proofs/pair_rename.stet shows what that does to
// the figures.
part of diary

pub fn Diary.set_our_level(edit self, level: Level) { @levels.ours = level }

pub fn Diary.set_opponent_level(edit self, name: Str, level: Level) {
  @levels.opponents[saved_key(name)] = level
}

pub fn Diary.has_opponent(self, name: Str) -> Bool { @rounds.any(round => round.is_against(name)) }

// The level that a pair starts from, if `from` is renamed `to`. A forfeit has no say in which name
// came first, since it would then affect the ratings.
pub fn Diary.level_once_renamed(self, from: Str, to: Str) -> Level {
  claim @is_starting_level(result, from, to)

  debates = @rounds.filter(round => round.outcome.is_debated)
  theirs = debates.filter(round => round.is_against(from) or round.is_against(to))
  @levels.of_opponent(theirs.min_by(round => round.order())?.opponent else from)
}

// If the log has `to` already, this merges the two pairs.
pub fn Diary.rename_opponent(edit self, from: Str, to: Str) {
  claim @is_renaming_of(old self, from, to)
  claim @levels.of_opponent(to) == (old self).level_once_renamed(from, to)

  level = @level_once_renamed(from, to)
  _ = @levels.opponents.swap_remove(saved_key(from))
  @set_opponent_level(to, level)
  for at, edit round in @rounds {
    invariant every done in 0..at { @rounds[done] == renamed((old @rounds)[done], from, to) }

    if round.is_against(from) or round.is_against(to) { round.opponent = to }
  }
}

// Whether a name has been renamed or merged, to or from `pair`, since the log was `earlier`. That
// changes every entry that has the name, so it doesn't count if one of them has kept it.
pub fn Diary.has_renamed(self, pair: Str, earlier: [Round]) -> Bool {
  names = Map.of(@rounds, round => (round.id, round.opponent))
  kept = Set.of(earlier.filter(was => names.get(was.id) == was.opponent).map(was => was.opponent))
  earlier.any(was => {
    not kept.has(was.opponent)
      and names.get(was.id) is some(now)
      and (is_same_saved_name(was.opponent, pair) or is_same_saved_name(now, pair))
  })
}

// Every round is still there, once, and only its opponent's name can differ. The old name has no
// level, and no other pair's has changed.
pub spec fn Diary.is_renaming_of(self, before: Diary, from: Str, to: Str) -> Bool {
  identical(self, Diary { ..before, rounds: @rounds, levels: @levels })
    and @rounds == before.rounds.map(round => renamed(round, from, to))
    and @levels.ours == before.levels.ours
    and @levels.opponents.get(saved_key(to)) is some(level)
    and before.is_starting_level(level, from, to)
    and every key: Text {
      if key != saved_key(to) {
        @levels.opponents.get(key)
          == if key == saved_key(from) { none } else { before.levels.opponents.get(key) }
      }
    }
}

pub spec fn renamed(round: Round, from: Str, to: Str) -> Round {
  if names_either(round, from, to) { Round { ..round, opponent: to } } else { round }
}

pub spec fn Diary.would_merge(self, from: Str, to: Str) -> Bool {
  saved_key(from) != saved_key(to) and any round in @rounds { names_either(round, to, to) }
}

spec fn Diary.is_starting_level(self, level: Level, from: Str, to: Str) -> Bool {
  (if not @would_merge(from, to) {
    level == (@levels.opponents.get(saved_key(from)) else Level.average)
  })
    and every first in @rounds {
      if @is_first_debate(first, from, to) { level == @levels.of_opponent(first.opponent) }
    }
}

spec fn Diary.is_first_debate(self, first: Round, a: Str, b: Str) -> Bool {
  first.outcome.is_debated and names_either(first, a, b) and every other in @rounds {
    if other.outcome.is_debated and names_either(other, a, b) { not other.is_before(first) }
  }
}

spec fn names_either(round: Round, a: Str, b: Str) -> Bool {
  key = saved_key(round.opponent)
  (key == saved_key(a) or key == saved_key(b))
    and (round.opponent != "" or round.outcome.is_debated)
}
