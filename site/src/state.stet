// Ties the stages together. They are worked out afresh from the entries, and none is saved.
import locale
import time
import ./rules/doubts
import ./rules/estate { reconstruct }
import ./rules/harvests
import ./rules/history
import ./rules/kinship { Kinship }
import ./rules/notes
import ./rules/reading { Problem }
import ./rules/seasons { Season }
import ./saving/entries

// Each entry is a value of its own, so that a change to one only reruns the stages that read it.
pub live notes_text = entries.records.notes
pub live harvests_text = entries.records.harvests
pub live mark = entries.records.mark
pub live first_month = entries.records.first_month
pub live tolerance = entries.records.tolerance

pub live notebook = notes.read(@notes_text, @mark)
pub live logbook = harvests.read(@harvests_text, @mark)
pub live estate = reconstruct(@notebook.notes, @tolerance)
pub live kin = Kinship(@estate.land)
pub live reused_numbers = @kin.reused_numbers(@estate.land)

pub live note_problems: List<Problem> = if @estate.refused is some(refused) {
  (@notebook.problems + doubts.explain(refused, @estate.land, @mark)).sorted_by(it => it.line)
} else {
  @notebook.problems
}

// While a note is wrong, any figure could be on the wrong ground, so none is worked out.
pub live is_settled = @note_problems.is_empty()

pub live by_season = if @is_settled {
  seasons.convert(@estate.land, @logbook.harvests, @first_month)
} else {
  Map<Int, Season>()
}

pub live years = @by_season.keys().sorted()
pub live held_back_count = @by_season.values().sum(season => season.held_back.size)
pub live fields = history.of_fields(@estate, @by_season)

fn local_day() -> time.Date { locale.local_date(Clock.now()) else time.date(Clock.now()) }

var today = local_day()

// The page may be left open overnight. Any write to `today` has the doubts worked out again.
task follow_calendar {
  loop {
    await sleep(1m)
    day = local_day()
    if day != @today { @today = day }
  }
}

pub live note_doubts = doubts.about_notes(@estate, @today, @mark)

pub live harvest_doubts =
  doubts.about_harvests(@estate, @logbook.harvests, @by_season, @today, @mark)

// Whether fewer lines would be unreadable with the other decimal mark.
pub live suits_other_mark = @unreadable_count > 0
  and notes.read(@notes_text, @mark.other()).problems.size
      + harvests.read(@harvests_text, @mark.other()).problems.size
    < @unreadable_count

live unreadable_count = @notebook.problems.size + @logbook.problems.size
