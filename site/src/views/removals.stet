// Deleting a topic, or from the playbook, can't be undone, so each of these asks first.
import router
import widgets/dialog
import widgets/toasts
import ../rules/diary { Diary }
import ../rules/playbook { Answer, Argument }
import ../rules/topics { Topic }
import ../store

pub action delete_argument(argument: Argument) {
  skip if running

  (question, detail) =
    ("Delete “{argument.title}”?", "Its answers go too. Your rounds and ratings stay.")
  if await ask_and_delete(question, detail, diary => diary.remove_argument(argument.id)) {
    router.replace("#arguments")
  }
}

pub action delete_answer(answer: Answer) {
  skip if running

  (question, detail) =
    ("Delete “{answer.title}”?", "All its versions go, along with their records.")
  _ = await ask_and_delete(question, detail, diary => diary.remove_answer(answer.id))
}

pub action delete_version(answer: Answer, index: Size) {
  skip if running

  (question, detail) = ("Delete version {index + 1}?", "Its rounds will count for version {index}.")
  _ = await ask_and_delete(question, detail, diary => diary.remove_version(answer, index))
}

// `heir` names the period before it.
pub action delete_topic(topic: Topic, heir: Text) {
  skip if running

  fate = if store.diary.topics.size == 1 {
    "It's your only topic."
  } else {
    "Its days will go to “{heir}”."
  }

  (question, detail) = ("Delete “{topic.name}”?", "{fate} Your rounds, arguments and answers stay.")
  _ = await ask_and_delete(question, detail, diary => diary.remove_topic(topic.id), from: :topics)
}

table Part | label: Str {
  playbook | "arguments or answers"
  topics   | "topics"
}

fn Part.is_same_in(self, a: Diary, b: Diary) -> Bool {
  match self {
    :playbook => a.arguments == b.arguments and a.answers == b.answers
    :topics => a.topics == b.topics
  }
}

// A yes is only good for that part of the diary as it was when the question was asked.
fn ask_and_delete(
  question: Str,
  detail: Str,
  delete: pure fn(edit Diary),
  from: Part = :playbook,
) -> Bool {
  (shown, asked_in) = (copy store.diary, copy store.diary_id)
  if not await dialog.confirm(question, detail: detail, accept: "Delete", is_destructive: true) {
    return false
  }

  if store.is_replaced(asked_in) {
    toasts.show(
      "Nothing was deleted, since another tab has restored or erased your diary.",
      kind: :warning,
    )
    return false
  }

  is_deleted = store.change(diary => {
    if not from.is_same_in(diary, shown) { return false }
    delete(edit diary)
    true
  })

  if not is_deleted {
    toasts.show(
      "Nothing was deleted, since another tab has changed your {from.label}.",
      kind: :warning,
    )
  }

  is_deleted
}
