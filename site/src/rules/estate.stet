// Reconstructs the succession of fields, by following the notes in the order of their dates.
import ./notes { Note }
import ./redrawing { Outline, Refusal, Tolerance }
import ./succession { Ending, Heir, NumberInUse, Succession }

// What one note did. `difference` is the area that appeared, or went missing, between two surveys.
pub data Step {
  note: Note,
  ended: List<Size>,
  drawn: List<Size>,
  area_before: Int,
  new_ground: Int,
  retired: Int,
  difference: Int,
}

pub fn Step.area_after(self) -> Int { @area_before + @new_ground - @retired + @difference }

pub data Refused { note: Note, reason: Refusal }

pub data Estate {
  land: Succession = Succession(),
  steps: List<Step> = [],
  refused: Refused? = none,
}

// Notes that share a date are followed in the order they were written. It stops at the first one
// that it has to refuse, since every later note might then be about the wrong ground.
pub fn reconstruct(notes: [Note], tolerance: Tolerance) -> Estate {
  in_order = notes.sorted_by(note => note.day)
  var estate = Estate {}
  for at, note in in_order {
    estate.follow(note, tolerance) catch reason {
      // The note may be half done, so this starts again without it.
      return Estate { ..reconstruct(in_order[..at], tolerance), refused: Refused { note, reason } }
    }
  }

  estate
}

fn Estate.follow(edit self, note: Note, tolerance: Tolerance) fails Refusal {
  outlines = redrawing.outline(@land, note.day, note.change, tolerance)
  var drawn = List<Size>(), heirs = Map<Size, List<Heir>>()
  for outline in outlines {
    plot = @land.draw(outline.area, note.day)
    drawn.push(plot)
    for source in outline.sources {
      heirs.get_or_insert(source.plot, []).push(Heir { plot, area: source.area })
    }
  }

  // Every old number is given up before any is given out, so that two fields can swap theirs.
  for plot, its_heirs in heirs {
    // allow(slow-guard): A plot has only a few heirs to check.
    @land.hand_over(plot, Ending { day: note.day, heirs: its_heirs })
  }

  for at, outline in outlines {
    number = outline.number else continue
    @land.give_number(drawn[at], number) catch NumberInUse(clash) {
      fail Refusal.number_in_use(clash.number)
    }
  }

  @steps.push(step_for(@land, note, heirs.keys(), drawn, outlines))
}

fn step_for(
  land: Succession,
  note: Note,
  ended: [Size],
  drawn: [Size],
  outlines: [Outline],
) -> Step {
  area_before = ended.sum(plot => land.plots[plot].area)
  new_ground = outlines.sum(outline => outline.new_ground)
  Step {
    note,
    ended,
    drawn,
    area_before,
    new_ground,
    retired: outlines.filter(outline => outline.number is none).sum(outline => outline.area),
    difference: outlines.sum(outline => outline.area) - area_before - new_ground,
  }
}

// The step that drew a plot. Each step's plots come after those of the step before.
pub fn Estate.origin_of(self, plot: Size) -> read Step {
  @steps[@steps.partition_point(step => step.drawn[0] <= plot) - 1]
}

// The estate's hectares, from the first surveys to today.
pub data AreaBalance { brought_in: Int, retired: Int, difference: Int, today: Int }

pub fn Estate.area_balance(self) -> AreaBalance {
  AreaBalance {
    brought_in: @steps.sum(step => step.new_ground),
    retired: @steps.sum(step => step.retired),
    difference: @steps.sum(step => step.difference),
    today: @land.plots.filter(plot => plot.is_current()).sum(plot => plot.area),
  }
}
