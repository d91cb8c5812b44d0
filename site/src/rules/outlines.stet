// The plots that a note is to draw, before they're entered in the succession.
import time { Date }
import ./meaning { draws, gives, takes }
import ./notes { Change }
import ./succession { Area, Succession }

pub data Source { plot: Size, area: Area }

// A plot to draw, and the ground that it's made of. It's retired land if it has no number.
pub data Outline { number: Text?, area: Area, sources: List<Source>, new_ground: Int = 0 }

// The outline is of a plot that the note draws, and has only ground that the note gives it.
pub spec fn is_called_for(outline: Outline, land: Succession, day: Date, change: Change) -> Bool {
  draws(land, day, change, outline.number, outline.area)
    and are_distinct(outline.sources)
    and every source in outline.sources {
      land.plots.get(source.plot) is some(plot)
        and plot.number is some(number)
        and plot.goes_by(number, day)
        and takes(change, number)
        and gives(change, number, plot.area, outline.number, source.area)
    }
}

pub spec fn are_distinct(sources: [Source]) -> Bool {
  every i, a in sources {
    every j, b in sources { i == j or a.plot != b.plot }
  }
}

// If the note takes this plot, the outlines have all that it gives.
pub spec fn is_used_up(
  at: Size,
  outlines: [Outline],
  land: Succession,
  day: Date,
  change: Change,
) -> Bool {
  plot = land.plots.get(at) else return true
  number = plot.number else return true
  if not (plot.goes_by(number, day) and takes(change, number)) { return true }
  (any it in outlines {
    any source in it.sources { source.plot == at }
  })
    and every to: Text? {
      every area: Int {
        if gives(change, number, plot.area, to, area) {
          any it in outlines {
            it.number == to
              and any source in it.sources { source.plot == at and source.area == area }
          }
        }
      }
    }
}
