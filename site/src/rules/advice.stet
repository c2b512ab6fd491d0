// What to do next about an argument that's on the short list.
import ./periods { Period }
import ./playbook { Answer }
import ./ranking { Standing }
import ./record { Record }
import ./season { Season }
import ./verdict { min_rounds }
import ./versions

// The cases that hold a text hold an answer's title.
pub type Advice = write_answer | use_answer | keep(Text) | try_out(Text) | rewrite(Text)

// It goes by each answer's last version in the period. `season` has just the period's debates.
pub fn for_argument(
  standing: Standing,
  answers: [Answer],
  season: Season,
  period: Period,
) -> Advice {
  latest = answers.map(answer => (answer.title, latest_record(answer, season, period)))
  (costliest, _) = latest.max_by(((_, record)) => record.cost()) else return :write_answer

  if latest.first_where(((_, record)) => is_holding_up(record)) is some((title, _)) {
    return :keep(title)
  }

  if latest.first_where(((_, record)) => record.rounds() < min_rounds) is some((title, _)) {
    return :try_out(title)
  }

  if is_mostly_lost_unprepared(standing, answers) { :use_answer } else { :rewrite(costliest) }
}

fn latest_record(answer: Answer, season: Season, period: Period) -> Record {
  versions.of_answer(answer, season)[answer.wording.last_version_in(period)].record()
}

// It goes by the figure that's shown, so a version that reads 0.00 is holding up.
fn is_holding_up(record: Record) -> Bool {
  record.rounds() >= min_rounds and record.cost().hundredths() <= 0
}

fn is_mostly_lost_unprepared(standing: Standing, answers: [Answer]) -> Bool {
  losses = standing.debates.filter(debate => not debate.is_win())
  unprepared = losses.count(loss => not answers.any(it => loss.rated.round.answer_ids.has(it.id)))
  2 * unprepared > losses.size
}
