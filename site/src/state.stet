// What the agronomist has entered, and all that follows from it. Only the entries are stored.
import json { Json }
import locale
import page { StorageArea }
import storage
import time { Month }
import ./rules/doubts
import ./rules/estate
import ./rules/figures { DecimalMark }
import ./rules/harvests
import ./rules/history
import ./rules/kinship { Kinship }
import ./rules/notes
import ./rules/reading { Problem }
import ./rules/seasons { Season }
import ./rules/tolerance { Tolerance }

// In Brazil's Centre-South, a season runs from April to March.
pub data Records {
  notes: Text = "",
  harvests: Text = "",
  mark: DecimalMark = :point,
  first_month: Month = 4,
  tolerance: Tolerance = 1,
}

pub Records is Json

const example_notes: Str = embed "example/notes.txt"
const example_harvests: Str = embed "example/harvests.txt"
const example = Records { notes: example_notes, harvests: example_harvests }

// Earlier versions of the page kept the records here. They move with the first edit.
live saved_before = storage.slot("records", example)

// Only this area of the storage outlasts a crash.
live saved = storage.slot("records", @saved_before.value, area: :unsent)

task drop_earlier_copy {
  run while @saved.found is not none and not @saved.has_failed

  if damaged_at(:local, "records") is none { _ = Storage.set(:local, "records", none) }
}

// Each saved text that couldn't be read, and hasn't been discarded.
pub var damaged_texts = find_damaged_texts()

live other_tabs = storage.watch("records", on.outside_change: @damaged_texts = find_damaged_texts())

// A save may have set aside damage that this tab hadn't heard of.
task look_for_damage {
  restart on @saved.value

  @damaged_texts = find_damaged_texts()
}

const areas: [StorageArea] = [:unsent, :local]

// A slot only saves over text that it can't read once it has copied that to "records.unread", or to
// "records.unread.2" and so on.
fn damaged_at(area: StorageArea, key: Str) -> Text? {
  if key.starts_with("records.unread") { return Storage.get(area, key) }
  if key != "records" { return none }
  text = try Storage.get(area, key)
  if json.try_decode<Records>(text) is none { text } else { none }
}

fn find_damaged_texts() -> List<Text> {
  var texts = List<Text>()
  for area in areas {
    for key in Storage.keys(area) {
      if damaged_at(area, key) is some(text) and not texts.has(text) { texts.push(text) }
    }
  }

  texts
}

// It goes by the text, since another tab may have moved that and saved good records in its place.
pub fn discard_damaged(text: Str) {
  // Records that are only on the screen would go with the text that's saved in their place.
  unsaved = if @saved.has_failed or @saved.is_unreadable { @saved.found } else { none }
  for area in areas {
    for key in Storage.keys(area) {
      if damaged_at(area, key) == text { _ = Storage.set(area, key, none) }
    }
  }

  if unsaved is some(records) { @saved.set(records) }
  @damaged_texts = find_damaged_texts()
}

// Each entry is a value of its own, so that a change to one only reruns the stages that read it.
pub live notes_text = @saved.value.notes
pub live harvests_text = @saved.value.harvests
pub live mark = @saved.value.mark
pub live first_month = @saved.value.first_month
pub live tolerance = @saved.value.tolerance

pub live is_example = DecimalMark.all.any(it => example_with(it) == (@notes_text, @harvests_text))
pub live is_empty = @notes_text.is_blank() and @harvests_text.is_blank()

// Its only points are in its figures.
fn example_with(chosen: DecimalMark) -> (Text, Text) {
  (example_notes.replace(".", chosen.symbol), example_harvests.replace(".", chosen.symbol))
}

// These keep the settings, which belong to the reader more than to the estate.
pub fn show_example() {
  @saved.change(it => (it.notes, it.harvests) = example_with(it.mark))
}

pub fn clear() { @saved.change(it => (it.notes, it.harvests) = ("", "")) }

pub fn set_notes(text: Str) { @saved.change(it => it.notes = text) }
pub fn set_harvests(text: Str) { @saved.change(it => it.harvests = text) }
pub fn set_mark(chosen: DecimalMark) { @saved.change(it => it.mark = chosen) }
pub fn set_first_month(chosen: Month) { @saved.change(it => it.first_month = chosen) }
pub fn set_tolerance(chosen: Tolerance) { @saved.change(it => it.tolerance = chosen) }

pub live notebook = notes.read(@notes_text, @mark)
pub live logbook = harvests.read(@harvests_text, @mark)
pub live farm = estate.reconstruct(@notebook.notes, @tolerance)
pub live kin = Kinship(@farm.land)
pub live reused_numbers = @kin.reused_numbers(@farm.land)

pub live note_problems: List<Problem> = if @farm.refused is some(refused) {
  (@notebook.problems + doubts.explain(refused, @farm.land, @mark)).sorted_by(it => it.line)
} else {
  @notebook.problems
}

// While a note is wrong, any figure could be on the wrong ground, so none is worked out.
pub live is_settled = @note_problems.is_empty()

pub live by_season = if @is_settled {
  seasons.convert(@farm.land, @logbook.harvests, @first_month)
} else {
  Map<Int, Season>()
}

pub live years = @by_season.keys().sorted()
pub live held_back_count = @by_season.values().sum(season => season.held_back.size)
pub live fields = history.of_fields(@farm, @by_season)

fn local_day() -> time.Date { locale.local_date(Clock.now()) else time.date(Clock.now()) }

var today = local_day()

// The page may be left open overnight. Any write to `today` has the doubts worked out again.
task follow_calendar {
  loop {
    await sleep(1m)
    day = local_day()
    if day != @today { @today = day }
  }
}

pub live note_doubts = doubts.about_notes(@farm, @today, @mark)
pub live harvest_doubts = doubts.about_harvests(@farm, @logbook.harvests, @by_season, @today, @mark)

// Whether fewer lines would be unreadable with the other decimal mark.
pub live suits_other_mark = @unreadable_count > 0
  and notes.read(@notes_text, @mark.other()).problems.size
      + harvests.read(@harvests_text, @mark.other()).problems.size
    < @unreadable_count

live unreadable_count = @notebook.problems.size + @logbook.problems.size
