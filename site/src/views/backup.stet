import browser
import icons { Icon }
import json
import uploads
import widgets/dialog
import widgets/toasts
import ../rules/diary { Diary }
import ../rules/restoring
import ../rules/topics { Fault, Topic }
import ../store
import ../unreadable

fn download() {
  Files.download(File([json.encode(store.diary)], "debate-diary-{store.today()}.json"))
}

// Its name is unlike a backup's, so that it can't be saved over one.
fn download_unreadable(text: Str) {
  Files.download(File([text], "unreadable-diary-{store.today()}.txt"))
}

action restore(file: File) {
  skip if running

  text = await Files.read_text(file) else ""
  found = json.try_decode<Diary>(text) else return refuse("That file couldn't be read as a backup.")
  backup = restoring.accept(found) catch refusal {
    return refuse(match refusal {
      :out_of_ids => "That backup's ids are too large to leave room for new rounds."
      :same_name(a, b) => "That backup has two arguments of one name, “{a}” and “{b}”."
      :bad_topic(topic, fault) => "That backup has {describe(topic, fault)}."
    })
  }

  detail = "The backup has {backup.rounds.size.with_noun("round", "rounds")}, and your diary has {store.diary.rounds.size}."
  if await dialog.confirm(
    "Replace your diary?",
    detail: detail,
    accept: "Replace",
    is_destructive: true,
  ) {
    store.replace_diary(backup)
    tell_if_saved("Your diary has been restored.")
  }
}

fn describe(topic: Topic, fault: Fault) -> Text {
  match fault {
    :no_name => "a topic with no name"
    :reserved_name => "a topic named “{topic.name}”, which no topic can be"
    :name_taken(other) => "two topics of one name, “{other.name}” and “{topic.name}”"
    :day_taken(other) => "two topics that start on one day, “{other.name}” and “{topic.name}”"
  }
}

fn refuse(reason: Str) { toasts.show("{reason} Nothing was changed.", kind: :error) }

action erase() {
  skip if running

  var detail = "Every round, topic, argument and answer will go. Only a backup can bring them back."
  if not unreadable.texts.is_empty() { detail.add(" The unreadable diary will go too.") }
  if await dialog.confirm(
    "Erase your diary?",
    detail: detail,
    accept: "Erase",
    is_destructive: true,
  ) {
    store.erase_everything()
    tell_if_saved("Your diary has been erased.")
  }
}

fn tell_if_saved(notice: Str) {
  if not store.has_save_failed { toasts.show(notice) }
}

pub view BackupButtons() {
  <div class="row">
    // A tab whose saved diary is unreadable may still hold an earlier or an unsaved one.
    if not store.is_unreadable or store.diary != Diary() {
      <button on.click={download()}><Icon name={icons.download}/>"Download a backup"</button>
    }
    for i, text in unreadable.texts key i {
      <button on.click={download_unreadable(text)}>
        <Icon name={icons.file_down}/>
        if i == 0 { "Download the unreadable diary" } else { "Download unreadable diary {i + 1}" }
      </button>
    }
    <uploads.FileButton
      accept=".json"
      multiple={false}
      on.files={for file in value { restore(file) }}
    >
      <Icon name={icons.upload}/>"Restore a backup"
    </uploads.FileButton>
    <button class="ghost danger" on.click={erase()}>"Erase everything"</button>
  </div>
}

pub view UnreadableNotice() {
  if store.is_unreadable and unreadable.texts.last() is some(text) {
    <p class="alert danger" role="alert">
      <span>
        "The diary that's saved in this browser can't be read. You can "
        <button class="link" on.click={download_unreadable(text)}>"download its text"</button>
        ", "
        <a href="#more">"restore a backup"</a>
        ", or start afresh."
      </span>
    </p>
  }
}
