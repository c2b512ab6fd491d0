// Adding, changing and deleting an answer or one of its versions.
part of diary

pub fn Diary.add_answer(edit self, argument_id: Int, title: Str, text: Str) -> Int {
  id = @new_id()
  @answers.push(Answer { id, argument_id, title: unicode.trim(title), wording: Wording(text) })
  id
}

pub fn Diary.rename_answer(edit self, id: Int, title: Str) {
  at = @answers.find_where(answer => answer.id == id) else return
  @answers[at].title = unicode.trim(title)
}

pub fn Diary.change_wording<E>(edit self, answer_id: Int, change: pure fn(edit Wording) fails E)
    fails E {
  at = @answers.find_where(answer => answer.id == answer_id) else return
  change(edit @answers[at].wording)
}

// `answer` is as it was shown. If another tab has changed it since, the number may mean a different
// version, so nothing is removed.
pub fn Diary.remove_version(edit self, answer: Answer, version: Size) {
  require 1 <= version <= answer.wording.latest()
  claim identical(self, Diary { ..old self, answers: @answers })
    and @answers.size == old @answers.size
  claim every at, was in old @answers {
    if was == answer {
      @answers[at] == Answer { ..was, wording: @answers[at].wording }
        and @answers[at].wording.is_without(version, was.wording)
    } else {
      @answers[at] == was
    }
  }

  at = @answers.find(answer) else return
  @answers[at].wording.withdraw(version)
}

pub fn Diary.remove_answer(edit self, id: Int) { @answers.retain(answer => answer.id != id) }
