// What the agronomist has entered, which is all that's saved.
import json { Json }
import page { StorageArea }
import storage
import time { Month }
import ../example
import ../rules/figures { DecimalMark }
import ../rules/tolerance { Tolerance }

// In Brazil's Centre-South, a season runs from April to March.
pub data Records {
  notes: Text = "",
  harvests: Text = "",
  mark: DecimalMark = :point,
  first_month: Month = 4,
  tolerance: Tolerance = 1,
}

pub Records is Json

pub const storage_key = "records"

const on_first_visit = Records { notes: example.notes, harvests: example.harvests }

// Earlier versions of the page kept the records in :local. They move with the first edit.
live saved_before = storage.slot(storage_key, on_first_visit)

// Only this part of the storage outlasts a crash.
live saved = storage.slot(storage_key, @saved_before.value, area: :unsent)

pub live records = @saved.value

// Records that are on the screen, but not in the storage.
pub live unsaved: Records? = if @saved.has_failed or @saved.is_unreadable {
  @saved.found
} else {
  none
}

pub fn save(records: Records) { @saved.set(records) }

pub fn set_notes(text: Str) { @saved.change(it => it.notes = text) }
pub fn set_harvests(text: Str) { @saved.change(it => it.harvests = text) }
pub fn set_mark(chosen: DecimalMark) { @saved.change(it => it.mark = chosen) }
pub fn set_first_month(chosen: Month) { @saved.change(it => it.first_month = chosen) }
pub fn set_tolerance(chosen: Tolerance) { @saved.change(it => it.tolerance = chosen) }

// These keep the settings, which belong to the reader more than to the estate.
pub fn show_example() {
  @saved.change(it => (it.notes, it.harvests) = example.written_with(it.mark))
}

pub fn clear() { @saved.change(it => (it.notes, it.harvests) = ("", "")) }

task drop_earlier_copy {
  run while @saved.found is not none and not @saved.has_failed

  if unreadable_in(:local) is none { _ = Storage.set(:local, storage_key, none) }
}

// The text that's saved in the records' place, if it can't be read as records.
pub fn unreadable_in(place: StorageArea) -> Text? {
  text = try Storage.get(place, storage_key)
  if json.try_decode<Records>(text) is none { text } else { none }
}
