// Who inherited whose ground. A field's number can be reused, so everything here is about plots. A
// plot is one piece of ground under one number, from the day it was drawn to the day that a note
// ended it, and it's known by its position in the succession.
import time { Date }

// In square metres.
pub type Area = Int where it > 0

// A later plot, and how much of the earlier one's ground it got.
pub data Heir { plot: Size, area: Area }

pub data Ending { day: Date, heirs: List<Heir> } where heirs.size > 0

// Retired land is a plot that has no number.
pub data Plot { number: Text?, area: Area, since: Date, ending: Ending? }

// As in 20210831. This puts days in order without relying on how the code compares them.
spec fn in_digits(day: Date) -> Int { day.year * 10_000 + day.month * 100 + day.day }

// A change takes effect as its day begins, so that day belongs to the new plot.
pub fn Plot.goes_by(self, number: Str, day: Date) -> Bool {
  spec has_begun = in_digits(@since) <= in_digits(day)
  spec is_over = @ending is some(ending) and in_digits(ending.day) <= in_digits(day)
  claim result == (@number == number and has_begun and not is_over)

  @number == number and @since <= day and not @has_ended_by(day)
}

pub fn Plot.has_ended_by(self, day: Date) -> Bool { @ending is some(ending) and ending.day <= day }

pub fn Plot.heirs(self) -> [Heir] {
  if @ending is some(ending) { ending.heirs } else { [] }
}

pub fn Plot.is_current(self) -> Bool { @ending is none and @number is not none }

pub fn Plot.is_retired(self) -> Bool { @number is none }

pub type NumberInUse { pub number: Text }

pub type Succession { pub readonly plots: List<Plot> = [] }
  // Ground only passes to later plots, so it never goes round in a circle.
  claim every at, plot in @plots {
    every heir in plot.heirs() { at < heir.plot < @plots.size }
  }
  // A plot's heirs begin on the day that it ends, so no day finds its ground on two plots, or none.
  claim every plot in @plots {
    if plot.ending is some(ending) {
      plot.since <= ending.day
        and every heir in ending.heirs { @plots[heir.plot].since == ending.day }
    }
  }
  // Two plots never have the same number at the same time.
  claim every i, a in @plots {
    every j, b in @plots {
      if i != j and a.number is not none and a.number == b.number {
        a.has_ended_by(b.since) or b.has_ended_by(a.since)
      }
    }
  }

pub fn Succession.new() -> Succession { Succession {} }

// Finds the ground that a number meant on a day.
pub fn Succession.plot_on(self, number: Str, day: Date) -> Size? {
  claim if result is some(found) { found < @plots.size }
  claim every at, plot in @plots { plot.goes_by(number, day) == (result == at) }

  @plots.find_where(plot => plot.goes_by(number, day))
}

// Lists every plot that has had a number, oldest first.
pub fn Succession.plots_numbered(self, number: Str) -> List<Size> {
  @plots_where(plot => plot.number == number)
}

pub fn Succession.plots_where(self, is_wanted: fn(Plot) -> Bool) -> List<Size> {
  var found = List<Size>()
  for at, plot in @plots {
    if is_wanted(plot) { found.push(at) }
  }

  found
}

// A new plot has no number yet, since the plot that it replaces may still be using it.
pub fn Succession.draw(edit self, area: Area, day: Date) -> Size {
  @plots.push(Plot { number: none, area, since: day, ending: none })
  @plots.size - 1
}

pub fn Succession.hand_over(edit self, plot: Size, take ending: Ending) {
  require @plots[plot].ending is none and @plots[plot].since <= ending.day
  require ending.heirs.all(heir => plot < heir.plot < @plots.size)
  require ending.heirs.all(heir => @plots[heir.plot].since == ending.day)

  @plots[plot].ending = ending
}

pub fn Succession.give_number(edit self, plot: Size, number: Str) {
  since = @plots[plot].since
  is_in_use = @plots.any(other => other.number == number and not other.has_ended_by(since))
  if is_in_use { fail NumberInUse { number } }
  @plots[plot].number = number
}
