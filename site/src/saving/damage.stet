// Finds saved text that can't be read as records, and keeps it until it's discarded.
import page { StorageArea }
import storage
import ./entries { storage_key }

// Each saved text that couldn't be read, and hasn't been discarded.
pub var texts = find_texts()

live other_tabs = storage.watch(storage_key, on.outside_change: @texts = find_texts())

// A save may have set aside damage that this tab hadn't heard of.
task look_for_damage {
  restart on entries.records

  @texts = find_texts()
}

// Where the records are saved now, and where earlier versions of the page saved them.
const places: [StorageArea] = [:unsent, :local]

// A slot only saves over text that it can't read once it has copied that to this key, or to one
// that goes on with ".2" and so on.
const set_aside_key = "{storage_key}.unread"

fn text_at(place: StorageArea, key: Str) -> Text? {
  if key.starts_with(set_aside_key) { return Storage.get(place, key) }
  if key == storage_key { entries.unreadable_in(place) } else { none }
}

fn find_texts() -> List<Text> {
  var found = List<Text>()
  for place in places {
    for key in Storage.keys(place) {
      if text_at(place, key) is some(text) and not found.has(text) { found.push(text) }
    }
  }

  found
}

// It goes by the text, since another tab may have moved that and saved good records in its place.
pub fn discard(text: Str) {
  // Records that are only on the screen would go with the text that's saved in their place.
  unsaved = entries.unsaved
  for place in places {
    for key in Storage.keys(place) {
      if text_at(place, key) == text { _ = Storage.set(place, key, none) }
    }
  }

  if unsaved is some(records) { entries.save(records) }
  @texts = find_texts()
}
