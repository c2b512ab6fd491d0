// The versions of a prepared answer, and the days on which each was in use.
import json { Json }
import time { Date }
import ./periods { Period }

pub data Rewrite { since: Date, text: Text }

// A version can't begin on this day, since the one before or after it begins on `other`.
pub type Clash = not_after(other: Date) | not_before(other: Date)

// Version 0 is the original, which covers every day before the first rewrite. Version 1 is the
// first rewrite, and so on.
pub type Wording { pub readonly original: Text, pub readonly rewrites: List<Rewrite> = [] }
  // allow(slow-guard): An answer has a handful of versions.
  claim every later in 0..@rewrites.size {
    every earlier in 0..later { @rewrites[earlier].since < @rewrites[later].since }
  }

pub Wording is Json

pub fn Wording.new(original: Str) -> Wording { Wording { original } }

pub fn Wording.latest(self) -> Size { @rewrites.size }

pub fn Wording.text_of(self, version: Size) -> Text {
  if version == 0 { @original } else { @rewrites[version - 1].text }
}

// The original has no first day.
pub fn Wording.first_day(self, version: Size) -> Date? { @rewrites.get(version - 1)?.since }

// A version is in use from its own first day until the day before the next one's.
pub spec fn Wording.is_in_use(self, version: Int, day: Date) -> Bool {
  0 <= version <= @rewrites.size
    and (version == 0 or @rewrites[version - 1].since <= day)
    and (version == @rewrites.size or day < @rewrites[version].since)
}

pub fn Wording.version_on(self, day: Date) -> Size {
  // Exactly one version is in use on any day, and this is it.
  claim @is_in_use(result, day)
  claim every version in 0..=@rewrites.size { @is_in_use(version, day) == (version == result) }

  @rewrites.find_where(rewrite => day < rewrite.since) else @rewrites.size
}

// The version in use on the period's last day, or the latest if the period has no end.
pub fn Wording.last_version_in(self, period: Period) -> Size {
  claim result <= @latest()
  claim every day: Date { not period.has(day) or @version_on(day) <= result }
  claim if @first_day(result) is some(since) and period.end is some(end) { since < end }
  claim if @first_day(result + 1) is some(next) { period.end is some(end) and end <= next }

  @rewrites.find_where(it => period.end is some(end) and end <= it.since) else @rewrites.size
}

pub fn Wording.is_used_in(self, version: Size, period: Period) -> Bool {
  // It starts before the period ends, and is replaced after the period's first day.
  claim result
    == (version <= @latest()
      and (if @first_day(version) is some(since) and period.end is some(end) { since < end })
      and if @first_day(version + 1) is some(next) and period.first_day is some(start) {
        start < next
      })

  // So no version is said to be out of use when one of the period's rounds could count for it.
  claim every day: Date {
    if period.has(day) and @is_in_use(version, day) { result }
  }

  first = period.first_day.map(day => @version_on(day)) else 0
  first <= version <= @last_version_in(period)
}

// The last rewrite that starts within the period. One that starts on its first day doesn't count,
// since the period has nothing before it to compare it with.
pub fn Wording.last_rewrite_in(self, period: Period) -> Size? {
  spec found =
    @rewrites.find_last_where(it => period.has(it.since) and period.first_day != it.since)
  claim result == found.map(at => at + 1)

  last = @last_version_in(period)
  since = try @first_day(last)
  if period.first_day is some(start) and since <= start { none } else { last }
}

pub fn Wording.rewrite(edit self, since: Date, text: Str) {
  claim succeeds == every earlier in old @rewrites { earlier.since < since }
  claim if fails { identical(self, old self) }
  claim if succeeds { @rewrites == old @rewrites + [Rewrite { since, text }] }
  claim @original == old @original

  // A rewrite never takes the credit or the blame for a round from before its first day.
  claim every day: Date {
    if day < since { @version_on(day) == (old self).version_on(day) }
  }

  claim if succeeds {
    every day: Date { (@version_on(day) == @latest()) == (since <= day) }
  }

  if @rewrites.last() is some(last) and since <= last.since { fail Clash.not_after(last.since) }
  @rewrites.push(Rewrite { since, text })
}

// Mends a slip in a version's text, without making a new version.
pub fn Wording.correct_text(edit self, version: Size, text: Str) {
  claim @latest() == old @latest() and @text_of(version) == text
  claim every other in 0..=@latest() {
    other == version or @text_of(other) == (old self).text_of(other)
  }

  // No round moves.
  claim every other in 0..=@latest() { @first_day(other) == (old self).first_day(other) }
  claim every day: Date { @version_on(day) == (old self).version_on(day) }

  if version == 0 { @original = text } else { @rewrites[version - 1].text = text }
}

// When a version's first day becomes `since`, just the days between its old and new first days
// move. An earlier start takes them from the version before, and a later one gives them back.
pub spec fn Wording.version_once_redated(self, version: Size, since: Date, day: Date) -> Int {
  was = @first_day(version) else return @version_on(day)
  if since <= day < was { return version }
  if was <= day < since { version - 1 } else { @version_on(day) }
}

pub fn Wording.correct_first_day(edit self, version: Size, since: Date) {
  require 1 <= version <= @rewrites.size
  claim succeeds == every at, other in old @rewrites {
    (at + 1 >= version or other.since < since) and (at + 1 <= version or since < other.since)
  }

  claim if fails { identical(self, old self) } else { @first_day(version) == since }
  claim @latest() == old @latest()
  claim every other in 0..=@latest() { @text_of(other) == (old self).text_of(other) }
  claim if succeeds {
    every day: Date {
      @version_on(day) == (old self).version_once_redated(version, since, day)
    }
  }

  if @first_day(version - 1) is some(before) and since <= before { fail Clash.not_after(before) }
  if @first_day(version + 1) is some(after) and after <= since { fail Clash.not_before(after) }
  @rewrites[version - 1].since = since
}

// The days that the version covered go back to the one before it. Every other day keeps its version
// and that version's text, though the later ones are numbered one lower.
pub spec fn Wording.is_without(self, version: Size, before: Wording) -> Bool {
  @latest() == before.latest() - 1
    and (every kept in 0..=@latest() {
      @text_of(kept) == before.text_of(if kept < version { kept } else { kept + 1 })
    })
    and every day: Date {
      @version_on(day)
        == before.version_on(day) - if before.version_on(day) < version { 0 } else { 1 }
    }
}

pub fn Wording.withdraw(edit self, version: Size) {
  require 1 <= version <= @rewrites.size
  claim @is_without(version, old self)

  _ = @rewrites.remove(version - 1)
}
