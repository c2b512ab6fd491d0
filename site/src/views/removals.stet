// Deleting from the playbook can't be undone, so each of these asks first.
import router
import widgets/dialog
import ../rules/playbook { Answer, Argument }
import ../store

pub action delete_argument(argument: Argument) {
  skip if running

  if await ask("Delete “{argument.title}”?", "Its answers go too. Your rounds and ratings stay.") {
    store.change(diary => diary.remove_argument(argument.id))
    router.replace("#arguments")
  }
}

pub action delete_answer(answer: Answer) {
  skip if running

  if await ask("Delete “{answer.title}”?", "All its versions go, along with their records.") {
    store.change(diary => diary.remove_answer(answer.id))
  }
}

pub action delete_version(answer: Answer, index: Size) {
  skip if running

  if await ask("Delete version {index + 1}?", "Its rounds will count for version {index}.") {
    store.change(diary => diary.remove_version(answer, index))
  }
}

fn ask(question: Str, detail: Str) -> Bool {
  await dialog.confirm(question, detail: detail, accept: "Delete", is_destructive: true)
}
