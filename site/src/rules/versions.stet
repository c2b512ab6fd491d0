// Credits each round to a version of the answers that were used in it.
import time { Date }
import ./playbook { Answer }
import ./record { Record }
import ./season { Debate, Season }

// `other_rounds` are the debates on its days that didn't use the answer.
pub data Version {
  key index: Size,
  text: Text,
  first_day: Date?,
  last_day: Date?,
  debates: List<Debate>,
  other_rounds: List<Debate>,
}

// People count versions from 1.
pub fn Version.number(self) -> Int { @index + 1 }

pub fn Version.record(self) -> Record {
  claim result.wins == @debates.count(debate => debate.rated.round.outcome == :won)
  claim result.rounds() == @debates.size and result.cost() == @debates.sum(debate => debate.cost())

  Record.of(@debates)
}

pub fn of_answer(answer: Answer, season: Season) -> List<Version> {
  claim result.size == answer.wording.rewrites.size + 1

  // A version has just the rounds that used the answer on a day when that version was in use.
  claim every index, version in result {
    version.index == index
      and version.text == answer.wording.text_of(index)
      and identical(
        version.debates,
        season.debates.filter(debate => is_credited(debate, answer, index)),
      )
  }

  claim every index, version in result {
    identical(
      version.other_rounds,
      season.debates.filter(debate => is_other_round(debate, answer, index)),
    )
  }

  List.filled_by(answer.wording.latest() + 1, index => version_at(index, answer, season))
}

pub spec fn is_credited(debate: Debate, answer: Answer, index: Int) -> Bool {
  round = debate.rated.round
  round.answer_ids.has(answer.id) and answer.wording.is_in_use(index, round.day)
}

pub spec fn is_other_round(debate: Debate, answer: Answer, index: Int) -> Bool {
  round = debate.rated.round
  not round.answer_ids.has(answer.id) and answer.wording.is_in_use(index, round.day)
}

fn version_at(index: Size, answer: Answer, season: Season) -> Version {
  claim identical(
    result.debates,
    season.debates.filter(debate => is_credited(debate, answer, index)),
  )
  claim identical(
    result.other_rounds,
    season.debates.filter(debate => is_other_round(debate, answer, index)),
  )

  wording = answer.wording
  Version {
    index,
    text: wording.text_of(index),
    first_day: wording.first_day(index),
    last_day: wording.first_day(index + 1)?.plus_days(-1),
    debates: season.debates.filter(debate => {
      round = debate.rated.round
      round.answer_ids.has(answer.id) and wording.version_on(round.day) == index
    }),
    other_rounds: season.debates.filter(debate => {
      round = debate.rated.round
      not round.answer_ids.has(answer.id) and wording.version_on(round.day) == index
    }),
  }
}

// No round that used an answer is lost between its versions, or counted for two of them.
pub proof fn credited_once(debate: Debate, answer: Answer) {
  require debate.rated.round.answer_ids.has(answer.id)

  spec shown = answer.wording.version_on(debate.rated.round.day)
  claim every index: Int { is_credited(debate, answer, index) == (index == shown) }
}
