// Enters one note's outlines in the succession.
import time { Date }
import ./meaning { is_followed }
import ./mistakes { Mistake }
import ./notes { Note }
import ./outlines { Outline, Source, are_distinct, is_called_for, is_used_up }
import ./succession { Ending, Heir, NumberInUse, Plot, Succession }

// Nothing on record happened after this day.
pub spec fn is_no_later(land: Succession, day: Date) -> Bool {
  every plot in land.plots {
    plot.since <= day and (plot.ending is none or plot.has_ended_by(day))
  }
}

// Returns the plots that it ended, and those that it drew.
pub fn enact(edit land: Succession, note: Note, outlines: [Outline]) -> (List<Size>, List<Size>) {
  proved require is_no_later(land, note.day)
  proved require every it in outlines { is_called_for(it, land, note.day, note.change) }
  proved require every at, _ in land.plots { is_used_up(at, outlines, land, note.day, note.change) }
  proved require if note.change is :survey(_) { outlines.size == 1 }
  proved require every line in note.change.transfers() {
    any it in outlines { it.number == line.taker }
  }

  claim if succeeds {
    is_followed(note, old land, land) and is_no_later(land, note.day)
  }

  first = land.plots.size
  heirs = heirs_in(outlines, first)
  drawn = draw_all(edit land, outlines, note.day)

  // Every old number is given up before any is given out, so that two fields can swap theirs.
  end_all(edit land, heirs, note.day)
  number_all(edit land, outlines)

  prove every plot, _ in heirs { plot < first }

  prove every at, _ in (old land).plots { meaning.fares_by(note, at, old land, land) } by {
    one_plot(at, note, old land, land, outlines, heirs)
  }

  (heirs.keys(), drawn)
}

spec fn is_drawn(plot: Plot, outline: Outline, day: Date) -> Bool {
  plot.number == outline.number
    and plot.area == outline.area
    and plot.since == day
    and plot.ending is none
}

proof fn one_plot(
  at: Size,
  note: Note,
  before: Succession,
  after: Succession,
  outlines: [Outline],
  heirs: Map<Size, List<Heir>>,
) {
  spec first = before.plots.size

  require at < first and after.plots.size == first + outlines.size
  require is_no_later(before, note.day) and are_heirs_in(outlines, first, heirs)
  require every it in outlines { is_called_for(it, before, note.day, note.change) }
  require is_used_up(at, outlines, before, note.day, note.change)
  require every new in first..after.plots.size {
    is_drawn(after.plots[new], outlines[new - first], note.day)
  }

  require is_ended(after.plots[at], before.plots[at], heirs.get(at), note.day)

  claim meaning.fares_by(note, at, before, after)

  prove every i, outline in outlines { after.plots[first + i].number == outline.number }
  prove if heirs.get(at) is some(its) { is_heir_in(outlines, first, at, its[0]) }
}

spec fn is_heir_in(outlines: [Outline], first: Int, plot: Size, heir: Heir) -> Bool {
  outlines.get(heir.plot - first) is some(outline)
    and any source in outline.sources { source.plot == plot and source.area == heir.area }
}

spec fn is_listed(heirs: Map<Size, List<Heir>>, source: Source, plot: Int) -> Bool {
  heirs.get(source.plot) is some(its)
    and any heir in its { heir.plot == plot and heir.area == source.area }
}

spec fn are_in_order(heirs: [Heir]) -> Bool {
  not heirs.is_empty() and every at in 1..heirs.size { heirs[at - 1].plot < heirs[at].plot }
}

spec fn are_heirs_in(outlines: [Outline], first: Int, heirs: Map<Size, List<Heir>>) -> Bool {
  (every plot, its in heirs {
    are_in_order(its) and every heir in its { is_heir_in(outlines, first, plot, heir) }
  })
    and every at, outline in outlines {
      every source in outline.sources { is_listed(heirs, source, first + at) }
    }
}

// Lists each earlier plot's heirs, given that the outlines are drawn in order from the plot
// `first`.
fn heirs_in(outlines: [Outline], first: Size) -> Map<Size, List<Heir>> {
  proved require every outline in outlines { are_distinct(outline.sources) }
  claim are_heirs_in(outlines, first, result)

  var heirs = Map<Size, List<Heir>>()
  for at, outline in outlines {
    invariant every plot, its in heirs {
      are_in_order(its) and every heir in its {
        is_heir_in(outlines, first, plot, heir) and heir.plot < first + at
      }
    }

    invariant every done in 0..at {
      every source in outlines[done].sources { is_listed(heirs, source, first + done) }
    }

    add_heir(edit heirs, outline.sources, first + at)
  }

  heirs
}

spec fn listed_for(heirs: Map<Size, List<Heir>>, plot: Size) -> [Heir] {
  if heirs.get(plot) is some(its) { its } else { [] }
}

fn add_heir(edit heirs: Map<Size, List<Heir>>, sources: [Source], plot: Size) {
  proved require are_distinct(sources)
  claim every source in sources {
    heirs.get(source.plot) is some(its)
      and its == listed_for(old heirs, source.plot) + [Heir { plot, area: source.area }]
  }

  claim every other: Size {
    sources.any(it => it.plot == other) or heirs.get(other) == (old heirs).get(other)
  }

  for at, source in sources {
    invariant every done in 0..at {
      heirs.get(sources[done].plot) is some(its)
        and its
          == listed_for(old heirs, sources[done].plot) + [Heir { plot, area: sources[done].area }]
    }

    invariant every other: Size {
      (any done in 0..at { sources[done].plot == other })
        or heirs.get(other) == (old heirs).get(other)
    }

    heirs.get_or_insert(source.plot, []).push(Heir { plot, area: source.area })
  }
}

fn draw_all(edit land: Succession, outlines: [Outline], day: Date) -> List<Size> {
  claim land.plots
    == (old land).plots
      + outlines.map(it => Plot { number: none, area: it.area, since: day, ending: none })

  var drawn = List<Size>()
  for outline in outlines { drawn.push(land.draw(outline.area, day)) }
  drawn
}

// The plot is as it was, but for ending that day if it has heirs.
spec fn is_ended(plot: Plot, was: Plot, heirs: List<Heir>?, day: Date) -> Bool {
  its = heirs else return plot == was
  plot.number == was.number
    and plot.area == was.area
    and plot.since == was.since
    and plot.ending is some(ending)
    and ending.day == day
    and ending.heirs == its
}

fn end_all(edit land: Succession, heirs: Map<Size, List<Heir>>, day: Date) {
  claim land.plots.size == (old land).plots.size
  claim every at, plot in land.plots { is_ended(plot, (old land).plots[at], heirs.get(at), day) }

  for plot, its_heirs in heirs {
    invariant land.plots.size == (old land).plots.size
    invariant every at, it in land.plots {
      is_ended(it, (old land).plots[at], if _rest.has(at) { none } else { heirs.get(at) }, day)
    }

    // allow(slow-guard): A plot has only a few heirs to check.
    land.hand_over(plot, Ending { day, heirs: its_heirs })
  }
}

// The outlines are of the plots that were drawn last.
fn number_all(edit land: Succession, outlines: [Outline]) fails Mistake {
  proved require outlines.size <= land.plots.size
  claim land.plots.size == (old land).plots.size
  claim if succeeds {
    every at, plot in land.plots {
      was = (old land).plots[at]
      given = outlines.get(at + outlines.size - land.plots.size)?.number
      plot == Plot { ..was, number: if given is none { was.number } else { given } }
    }
  }

  first = land.plots.size - outlines.size
  for at, outline in outlines {
    number = outline.number else continue
    land.give_number(first + at, number) catch NumberInUse(clash) {
      fail Mistake.number_in_use(clash.number)
    }
  }
}
