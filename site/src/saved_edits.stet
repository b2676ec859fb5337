// Keeps the edits across a reload. They all come back as they were left, or are known to be lost.
//
// A full browser may refuse every write, but it always allows a removal. So the list is saved even
// while it's empty, and is removed when a save fails.
import json
import storage
import ./rules/edits { Edit }

const edits_key = "edits"

// Until this key is written, a missing list means nothing.
const edits_begun = "edits/begun"

live other_tabs = storage.watch(edits_key, on.outside_change: @saved = read_saved())

// This is none if the edits were lost.
var saved = read_saved()

// The list that didn't fit, which lasts only as long as this page.
var unsaved: List<Edit>? = none

pub live has_unsaved = @unsaved is not none
pub live are_lost = @saved is none and @unsaved is none

// A failed save leaves nothing saved, so whatever is there now was made since, in another tab.
pub live all: List<Edit> = (@unsaved else []) + (@saved else [])

task begin_at_load { begin() }

pub fn set(edits: List<Edit>) {
  @unsaved = edits
  if Storage.set(:local, edits_key, json.encode(edits)) {
    @unsaved = none
  } else {
    _ = Storage.set(:local, edits_key, none)
  }

  _ = Storage.set(:local, edits_begun, "")
  @saved = read_saved()
}

pub fn save_if_room() {
  if @has_unsaved { set(@all) }
}

fn begin() {
  if Storage.get(:local, edits_key) is none
      and not @are_lost
      and Storage.set(:local, edits_key, "[]") {
    _ = Storage.set(:local, edits_begun, "")
  }
}

fn read_saved() -> List<Edit>? {
  if Storage.get(:local, edits_key) is some(text) { return json.try_decode<List<Edit>>(text) }
  if Storage.get(:local, edits_begun) is none { some([]) } else { none }
}
