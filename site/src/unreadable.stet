// Keeps each saved move that couldn't be read within reach, until its owner dismisses it.
import storage
import ./move { storage_key }

pub var texts: List<Text> = []

live other_tabs = storage.watch(storage_key, on.outside_change: look_again())

task follow_saves {
  restart on move.plan

  look_again()
}

// Before the slot saves over text that it can't read, it copies that to this key, or if that's
// taken, to this and ".2", ".3" and so on.
const copy_key = "{storage_key}.unread"

// The move's own key is among these, since there may have been no room for a copy.
fn keys() -> List<Text> {
  Storage.keys(:unsent)
    .filter(key => key.starts_with(copy_key) or (key == storage_key and move.is_unreadable()))
}

// Makes the slot's copy early, in case something else writes over the text first.
fn set_aside(text: Str) {
  var key: Text = copy_key, number = 1
  while Storage.get(:unsent, key) is some(other) {
    if other == text { return }
    number += 1
    key = "{copy_key}.{number}"
  }

  _ = Storage.set(:unsent, key, text)
}

fn look_again() {
  var found = List<Text>()
  for key in keys() {
    text = Storage.get(:unsent, key) else continue
    if key == storage_key { set_aside(text) }
    if not found.has(text) { found.push(text) }
  }

  @texts = found
}

pub fn dismiss(text: Str) {
  for key in keys() {
    if Storage.get(:unsent, key) == text { _ = Storage.set(:unsent, key, none) }
  }

  look_again()
}
