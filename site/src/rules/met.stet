// The arguments and answers on a round's form, and how they get into the diary.
import unicode
import ./diary { Diary }
import ./names { is_same_name }

// An argument that was met, and what was said to it. The argument has no id if it's new to the
// diary, and `new_answer` may name an answer that is.
pub data Met {
  key title: Text,
  argument_id: Int? = none,
  answer_ids: List<Int> = [],
  new_answer: Text = "",
}

// Another tab has renamed, merged or deleted the argument since it was entered.
pub fn Met.is_stale(self, diary: Diary) -> Bool {
  @argument_id is some(id) and diary.argument(id)?.title != @title
}

pub fn Met.known_id(self, diary: Diary) -> Int? {
  if @argument_id is none { diary.argument_titled(@title)?.id } else { @argument_id }
}

// Those of the ids that belong to this argument's answers.
pub fn answers_among(ids: [Int], argument_id: Int, diary: Diary) -> List<Int> {
  diary.answers_to(argument_id).map(answer => answer.id).filter(id => ids.has(id))
}

// Adds whatever is new to the diary, and returns the ids of the arguments and of the answers.
pub fn register(all_met: [Met], edit diary: Diary) -> (List<Int>, List<Int>) {
  var argument_ids = List<Int>(), answer_ids = List<Int>()
  for met in all_met {
    argument_id = met.argument_id else diary.find_or_add_argument(met.title)
    argument_ids.push(argument_id)
    answer_ids.extend(answers_among(met.answer_ids, argument_id, diary))
    if unicode.trim(met.new_answer).is_empty() { continue }

    known_id = diary.answer_titled(argument_id, met.new_answer)?.id
    answer_ids.push(known_id else diary.add_answer(argument_id, met.new_answer, ""))
  }

  (argument_ids, answer_ids)
}

// The arguments that these titles name, each once, with any answers that were already ticked.
pub fn choose(titles: [Text], before: [Met], diary: Diary) -> List<Met> {
  var chosen = List<Met>()
  for typed in titles {
    known = diary.argument_titled(typed)
    title: Text = known?.title else unicode.trim(typed)
    if title.is_empty() or chosen.any(met => is_same_name(met.title, title)) { continue }
    chosen.push(before.first_where(met => met.title == title)
      else Met { title, argument_id: known?.id })
  }

  chosen
}
