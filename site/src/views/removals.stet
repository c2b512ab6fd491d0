// Deleting from the playbook can't be undone, so each of these asks first.
import router
import widgets/dialog
import widgets/toasts
import ../rules/diary { Diary }
import ../rules/playbook { Answer, Argument }
import ../store

pub action delete_argument(argument: Argument) {
  skip if running

  (question, detail) =
    ("Delete “{argument.title}”?", "Its answers go too. Your rounds and ratings stay.")
  if await ask_and_delete(question, detail, diary => diary.remove_argument(argument.id)) {
    router.replace("#arguments")
  }
}

pub action delete_answer(answer: Answer) {
  skip if running

  (question, detail) =
    ("Delete “{answer.title}”?", "All its versions go, along with their records.")
  _ = await ask_and_delete(question, detail, diary => diary.remove_answer(answer.id))
}

pub action delete_version(answer: Answer, index: Size) {
  skip if running

  (question, detail) = ("Delete version {index + 1}?", "Its rounds will count for version {index}.")
  _ = await ask_and_delete(question, detail, diary => diary.remove_version(answer, index))
}

// A yes is only good for the playbook as it was when the question was asked.
fn ask_and_delete(question: Str, detail: Str, delete: pure fn(edit Diary)) -> Bool {
  shown = copy store.diary
  if not await dialog.confirm(question, detail: detail, accept: "Delete", is_destructive: true) {
    return false
  }

  is_deleted = store.change(diary => {
    if diary.arguments != shown.arguments or diary.answers != shown.answers { return false }
    delete(edit diary)
    true
  })

  if not is_deleted {
    toasts.show(
      "Nothing was deleted, since another tab has changed your arguments or answers.",
      kind: :warning,
    )
  }

  is_deleted
}
