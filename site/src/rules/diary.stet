// Everything that the pair have written down. Ratings and records aren't saved, but derived.
// The parts have the ways to change it. In each, the code comes first, and then its specs.
import json { Json }
import unicode
import ./elo { Level }
import ./names { is_same_saved_name, is_same_typed_name, is_typed_as, saved_key, typed_key }
import ./playbook { Answer, Argument }
import ./ratings { Levels }
import ./round { Round }
import ./topics { Topic }
import ./wording { Wording }

part diary/rounds, diary/pairs, diary/arguments, diary/answers, diary/topics
part diary/typed_names, diary/mending

// An id is never handed out twice, so nothing new inherits the record of something deleted.
pub type Diary {
  pub readonly levels: Levels,
  pub readonly rounds: List<Round>,
  pub readonly arguments: List<Argument>,
  pub readonly answers: List<Answer>,
  pub readonly topics: List<Topic> = [],
  next_id: Int,
}
  // allow(slow-guard): A school career has several hundred rounds.
  claim every i, round in @rounds {
    round.id < @next_id and every j in 0..i { @rounds[j].id != round.id }
  }
  // allow(slow-guard): A topic has a few dozen arguments.
  claim every i, argument in @arguments {
    argument.id < @next_id and every j in 0..i { @arguments[j].id != argument.id }
  }
  // allow(slow-guard): An argument has a few answers.
  claim every i, answer in @answers {
    answer.id < @next_id and every j in 0..i { @answers[j].id != answer.id }
  }
  // allow(slow-guard): A season has a handful of topics.
  claim every i, topic in @topics {
    topic.id < @next_id and every j in 0..i { @topics[j].id != topic.id }
  }

pub Diary is Json

pub fn Diary.new() -> Diary {
  Diary { levels: Levels {}, rounds: [], arguments: [], answers: [], next_id: 1 }
}

pub fn Diary.new_id(edit self) -> Int {
  @next_id += 1
  @next_id - 1
}

pub fn Diary.round(self, id: Int) -> Round? { @rounds.first_where(it => it.id == id) }

pub fn Diary.argument(self, id: Int) -> Argument? { @arguments.first_where(it => it.id == id) }

pub fn Diary.answers_to(self, argument_id: Int) -> List<Answer> {
  @answers.filter(answer => answer.argument_id == argument_id)
}
