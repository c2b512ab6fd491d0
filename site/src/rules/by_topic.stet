// An argument's record in each topic, and the promises that dividing the season has to keep.
import time { Date }
import ./diary { Diary }
import ./elo { Wins }
import ./periods { Period }
import ./playbook { Answer, Argument }
import ./ranking { Standing }
import ./ratings { Levels }
import ./record { Record }
import ./round { Round }
import ./season { Debate, Season }
import ./topics { Topic }
import ./versions

pub data TopicRecord { period: Period, record: Record }

// Its record in each topic that it was met in, and in "Earlier".
pub fn records(argument: Argument, known: [Topic], season: Season) -> List<TopicRecord> {
  spec whole = Standing.of(argument, season)
  claim every it in result {
    periods.all(known).has(it.period) and it.record.rounds() > 0 and it.is_share_of(whole.debates)
  }

  // They add up to its record for the whole season.
  claim result.sum(it => it.record.wins) == whole.record.wins
  claim result.sum(it => it.record.losses) == whole.record.losses
  claim result.sum(it => it.record.expected.units) == whole.record.expected.units

  (parts, met_in) = (periods.all(known), Standing.of(argument, season).debates)
  var found = List<TopicRecord>()
  for at, period in parts {
    invariant every it in found {
      parts.has(it.period) and it.record.rounds() > 0 and it.is_share_of(met_in)
    }

    invariant found.sum(it => it.record.wins) == total(parts[..at], met_in, won)
    invariant found.sum(it => it.record.losses) == total(parts[..at], met_in, lost)
    invariant found.sum(it => it.record.expected.units) == total(parts[..at], met_in, expected)

    record = Record.of(met_in.filter(debate => period.has(debate.rated.round.day)))
    proof as_sums(within(period, met_in))
    prove TopicRecord { period, record }.is_share_of(met_in)
    if record.rounds() > 0 { found.push(TopicRecord { period, record }) }
  }

  proof as_sums(met_in)
  proof adds_up(parts, met_in, won)
  proof adds_up(parts, met_in, lost)
  proof adds_up(parts, met_in, expected)
  found
}

// It's the record of those debates that fall on its period's days.
spec fn TopicRecord.is_share_of(self, debates: [Debate]) -> Bool {
  own = within(@period, debates)
  @record.wins == own.sum(won)
    and @record.losses == own.sum(lost)
    and @record.expected.units == own.sum(expected)
}

spec fn won(debate: Debate) -> Int {
  if debate.rated.round.outcome == :won { 1 } else { 0 }
}

spec fn lost(debate: Debate) -> Int { 1 - won(debate) }
spec fn expected(debate: Debate) -> Int { debate.chance.units }

proof fn as_sums(debates: [Debate]) {
  claim debates.sum(won) == debates.count(debate => debate.rated.round.outcome == :won)
  claim debates.sum(lost) == debates.count(debate => debate.rated.round.outcome != :won)
  claim debates.sum(expected) == debates.sum(debate => Wins(debate.chance)).units

  if debates.size > 0 { as_sums(debates[..debates.size - 1]) }
}

spec fn total(parts: [Period], debates: [Debate], amount: fn(Debate) -> Int) -> Int {
  parts.sum(period => within(period, debates).sum(amount))
}

spec fn within(period: Period, debates: [Debate]) -> [Debate] {
  debates.filter(debate => period.has(debate.rated.round.day))
}

proof fn filters_commute(period: Period, debates: [Debate], is_in: fn(Debate) -> Bool) {
  claim identical(within(period, debates).filter(is_in), within(period, debates.filter(is_in)))

  if debates.size > 0 { filters_commute(period, debates[..debates.size - 1], is_in) }
}

// Each debate is in exactly one of the parts, so any total is the sum of theirs.
proof fn adds_up(parts: [Period], debates: [Debate], amount: fn(Debate) -> Int) {
  require every day: Date { parts.count(period => period.has(day)) == 1 }
  claim total(parts, debates, amount) == debates.sum(amount)

  prove every debate in debates {
    amount(debate) == parts.sum(period => share(period, debate, amount(debate)))
  } by {
    counted_once(parts, debate, amount(debate))
  }

  sum_by_rows_or_columns(
    parts,
    debates,
    (period, debate) => share(period, debate, amount(debate)),
    period => within(period, debates).sum(amount),
    amount,
  )
}

spec fn share(period: Period, debate: Debate, amount: Int) -> Int {
  if period.has(debate.rated.round.day) { amount } else { 0 }
}

proof fn counted_once(parts: [Period], debate: Debate, amount: Int) {
  claim parts.sum(period => share(period, debate, amount))
    == amount * parts.count(period => period.has(debate.rated.round.day))
}

// Adding, changing and deleting a topic each claim `is_same_but_for_topics`.
pub proof fn topics_change_no_figure(before: Diary, after: Diary) {
  require after.is_same_but_for_topics(before)
  claim identical(Season(after.rounds, after.levels), Season(before.rounds, before.levels))
  claim identical(after.answers, before.answers)
}

// The screens of a chosen topic count the same debates for an argument as `records` does.
pub proof fn choosing_gives_that_record(argument: Argument, season: Season, period: Period) {
  claim identical(
    Standing.of(argument, season.during(period)).debates,
    within(period, Standing.of(argument, season).debates),
  )

  filters_commute(period, season.debates, it => it.rated.round.argument_ids.has(argument.id))
}

// In a topic, a version has just those of its own debates that fall on the topic's days.
pub proof fn choosing_moves_no_round(
  answer: Answer,
  season: Season,
  period: Period,
  version: Size,
) {
  require version <= answer.wording.latest()

  spec whole = versions.of_answer(answer, season)[version]
  spec part = versions.of_answer(answer, season.during(period))[version]
  claim identical(part.debates, within(period, whole.debates))
  claim identical(part.other_rounds, within(period, whole.other_rounds))

  filters_commute(period, season.debates, it => versions.is_credited(it, answer, version))
  filters_commute(period, season.debates, it => versions.is_other_round(it, answer, version))
}

pub proof fn byes_and_forfeits_change_no_topic(
  without: List<Round>,
  with_it: List<Round>,
  at: Size,
  walkover: Round,
  levels: Levels,
  period: Period,
) {
  require walkover.outcome is :bye | :they_forfeited | :we_forfeited
  require at <= without.size and identical(with_it, without[..at] + [walkover] + without[at..])
  claim identical(Season(with_it, levels).during(period), Season(without, levels).during(period))

  season.byes_and_forfeits_change_nothing(without, with_it, at, walkover, levels)
}
