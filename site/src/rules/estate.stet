// Reconstructs the succession of fields, by following the notes in the order of their dates.
import extra/text_order
import ./changes
import ./enacting { is_no_later }
import ./meaning { fits, is_followed }
import ./mistakes { Fault, FaultyLines, Mistake }
import ./notes { Note }
import ./outlines { Outline }
import ./redrawing
import ./succession { Succession }
import ./tolerance { Tolerance }

// What one note did. `difference` is the area that appeared, or went missing, between two surveys.
// `new_ground_by_plot` is in the order of `drawn`.
pub data Step {
  note: Note,
  ended: List<Size>,
  drawn: List<Size>,
  area_before: Int,
  new_ground_by_plot: List<Int>,
  retired: Int,
  difference: Int,
}

pub fn Step.new_ground(self) -> Int { @new_ground_by_plot.sum() }

pub fn Step.area_after(self) -> Int { @area_before + @new_ground() - @retired + @difference }

// How far a survey is from the area `before` it. It has a number if it's about just one of a step's
// fields.
pub data Difference { number: Text?, before: Int, area: Int }

// A redrawing has one for each field, since one's gain could hide another's loss.
pub fn Step.differences(self, land: Succession) -> List<Difference> {
  if @note.change is not :redraw(_) {
    if @difference == 0 { return [] }
    return [Difference { number: none, before: @area_before, area: @difference }]
  }

  var found = @ended.map(at => {
    plot = land.plots[at]
    given = plot.heirs().sum(heir => heir.area)
    Difference { number: plot.number, before: plot.area, area: given - plot.area }
  })

  found.retain(it => it.area != 0)
  text_order.sort_by(edit found, it => it.number else "")
  found
}

pub data Refused { note: Note, faults: List<Fault> }

pub data Estate {
  land: Succession = Succession(),
  steps: List<Step> = [],
  refused: Refused? = none,

  // The succession before any note, and then after each step.
  versions: ProofOnly<List<Succession>> = proof_only([Succession()]),
}

// The land is what comes of following the steps' notes, one after another, from no plots at all.
spec fn comes_of_its_notes(estate: Estate, tolerance: Tolerance) -> Bool {
  versions = estate.versions
  versions.size == estate.steps.size + 1
    and versions[0].plots.is_empty()
    and versions[estate.steps.size] == estate.land
    and every at, step in estate.steps {
      fits(versions[at], step.note.day, step.note.change, tolerance)
        and is_followed(step.note, versions[at], versions[at + 1])
    }
}

// Notes that share a date are followed in the order they were written. It stops at the first one
// that it has to refuse, since every later note might then be about the wrong ground.
pub fn reconstruct(notes: [Note], tolerance: Tolerance) -> Estate {
  claim comes_of_its_notes(result, tolerance)
  claim if result.refused is none {
    result.steps.map(step => step.note) == by_date(redrawing.gather(notes))
  }

  in_order = by_date(redrawing.gather(notes))
  var estate = Estate {}
  for at, note in in_order {
    // The notes are in date order, so a number's field on a note's day is the one that has it now.
    invariant every later in at..in_order.size { is_no_later(estate.land, in_order[later].day) }

    estate.follow(note, tolerance) catch refusal {
      faults: List<Fault> = match refusal {
        Mistake(mistake) => [Fault { line: note.line, mistake }]
        FaultyLines(lines) => lines.faults
      }

      // The note may be half done, so this starts again without it.
      return Estate { ..reconstruct(in_order[..at], tolerance), refused: Refused { note, faults } }
    }
  }

  estate
}

spec fn are_in_line_order(notes: [Note]) -> Bool {
  every later in 0..notes.size {
    every at in 0..later { notes[at].line < notes[later].line }
  }
}

fn by_date(notes: [Note]) -> List<Note> {
  claim is_permutation(result, notes)
  claim every later in 0..result.size {
    every at in 0..later { result[at].day <= result[later].day }
  }

  // Notes that share a date keep the order of their lines.
  claim if are_in_line_order(notes) {
    every later in 0..result.size {
      every at in 0..later {
        result[at].day < result[later].day or result[at].line < result[later].line
      }
    }
  }

  notes.sorted_by(note => note.day)
}

fn Estate.follow(edit self, note: Note, tolerance: Tolerance) fails Mistake | FaultyLines {
  proved require is_no_later(@land, note.day)
  claim if succeeds {
    is_followed(note, old @land, @land) and is_no_later(@land, note.day)
  }

  claim if succeeds { fits(old @land, note.day, note.change, tolerance) }
  claim if succeeds {
    @versions == old @versions + [@land]
      and @steps.map(it => it.note) == (old @steps).map(it => it.note) + [note]
  }

  outlines = changes.outline(@land, note.day, note.change, tolerance)
  (ended, drawn) = enacting.enact(edit @land, note, outlines)
  @steps.push(step_for(@land, note, ended, drawn, outlines))
  @versions = proof_only(@versions + [@land])
}

fn step_for(
  land: Succession,
  note: Note,
  ended: [Size],
  drawn: [Size],
  outlines: [Outline],
) -> Step {
  area_before = ended.sum(plot => land.plots[plot].area)
  new_ground_by_plot = outlines.map(outline => outline.new_ground)
  Step {
    note,
    ended,
    drawn,
    area_before,
    new_ground_by_plot,
    retired: outlines.filter(outline => outline.number is none).sum(outline => outline.area),
    difference: outlines.sum(outline => outline.area) - area_before - new_ground_by_plot.sum(),
  }
}

// The step that drew a plot. Each step's plots come after those of the step before.
pub fn Estate.origin_of(self, plot: Size) -> read Step {
  @steps[@steps.partition_point(step => step.drawn[0] <= plot) - 1]
}

// How much of a plot came from no earlier one.
pub fn Estate.new_ground_in(self, plot: Size) -> Int {
  step = @origin_of(plot)
  step.new_ground_by_plot[plot - step.drawn[0]]
}

// The estate's hectares, from the first surveys to today.
pub data AreaBalance { brought_in: Int, retired: Int, difference: Int, today: Int }

pub fn Estate.area_balance(self) -> AreaBalance {
  AreaBalance {
    brought_in: @steps.sum(step => step.new_ground()),
    retired: @steps.sum(step => step.retired),
    difference: @steps.sum(step => step.difference),
    today: @land.plots.filter(plot => plot.is_current()).sum(plot => plot.area),
  }
}
