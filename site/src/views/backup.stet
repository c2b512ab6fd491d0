import browser
import icons { Icon }
import json
import uploads
import widgets/dialog
import widgets/toasts
import ../rules/diary { Diary }
import ../store

fn download() {
  Files.download(File([json.encode(store.diary)], "debate-diary-{store.today()}.json"))
}

action restore(file: File) {
  skip if running

  text = await Files.read_text(file) else ""
  backup = json.try_decode<Diary>(text) else {
    toasts.show("That file couldn't be read as a backup. Nothing was changed.", kind: :error)
    return
  }

  detail = "The backup has {backup.rounds.size.with_noun("round", "rounds")}, and your diary has {store.diary.rounds.size}."
  if await dialog.confirm(
    "Replace your diary?",
    detail: detail,
    accept: "Replace",
    is_destructive: true,
  ) {
    replace_with(backup, "Your diary has been restored.")
  }
}

action erase() {
  skip if running

  detail = "Every round, argument and answer will go. Only a backup can bring them back."
  if await dialog.confirm(
    "Erase your diary?",
    detail: detail,
    accept: "Erase",
    is_destructive: true,
  ) {
    replace_with(Diary(), "Your diary has been erased.")
  }
}

fn replace_with(replacement: Diary, notice: Str) {
  store.replace_diary(replacement)
  if not store.has_save_failed { toasts.show(notice) }
}

pub view BackupButtons() {
  <div class="row">
    <button on.click={download()}><Icon name={icons.download}/>"Download a backup"</button>
    <uploads.FileButton
      accept=".json"
      multiple={false}
      on.files={for file in value { restore(file) }}
    >
      <Icon name={icons.upload}/>"Restore a backup"
    </uploads.FileButton>
    <button class="ghost danger" on.click={erase()}>"Erase everything"</button>
  </div>
}

pub view UnreadableNotice() {
  if store.is_unreadable {
    <p class="alert danger" role="alert">
      <span>
        "The diary that's saved in this browser can't be read. You can "
        <a href="#more">"restore a backup"</a>
        ", or start afresh."
      </span>
    </p>
  }
}
