// Rescues each saved diary that couldn't be read, so that it can be downloaded.
import storage
import ./store { diary_key }

// They're exactly as they were saved, oldest first.
pub var texts = List<Text>()

live other_tabs = storage.watch(diary_key, on.outside_change: find_texts())

task follow_own_diary {
  restart on store.is_unreadable

  find_texts()
}

pub fn find_texts() { @texts = keys().filter_map(key => Storage.get(:unsent, key)) }

pub fn erase_texts() {
  for key in keys() { _ = Storage.set(:unsent, key, none) }
}

// Before the slot saves over a text that it can't read, it copies that to "diary.unread", or else
// to "diary.unread.2" and so on.
fn keys() -> List<Text> {
  var found = Storage.keys(:unsent).filter(key => key.starts_with("{diary_key}.unread"))
  found.sort_by(key => key.size)
  if store.is_unreadable { found.push(diary_key) }
  found
}
