// Puts into words the notes that were refused, and the lines that deserve a second look.
import time { Date }
import ./estate { Estate, Refused, Step }
import ./figures { DecimalMark, hectares, tonnes }
import ./harvests { Harvest }
import ./history
import ./mistakes { Mistake }
import ./reading { Problem }
import ./seasons { Season }
import ./succession { Succession }

// Cane hardly ever yields outside this range, in t/ha, but a misread unit or mark often does.
const least_likely_yield = 5.0
const most_likely_yield = 300.0

// A line with several mistakes is still one line to mend.
pub fn explain(refused: Refused, land: Succession, mark: DecimalMark) -> List<Problem> {
  day = refused.note.day
  refused.faults
    .sorted_by(fault => fault.line)
    .group_by(fault => fault.line)
    .map((line, on_line) => Problem {
      line,
      message: on_line.map(fault => explain_mistake(fault.mistake, land, day, mark)).join(" "),
    })
}

fn explain_mistake(mistake: Mistake, land: Succession, day: Date, mark: DecimalMark) -> Text {
  match mistake {
    :no_such_field(number) => "{absence(land, number, day)}."
    :number_in_use(number) => "Other ground is already numbered {number} on {day}. Renumber that first, or use “resurvey” if it's the same ground."
    :named_twice(number) => "Field {number} is named twice."
    :areas_disagree(on_record, in_note) => "The note accounts for {hectares(in_note, mark)}, but {hectares(on_record, mark)} are on record. Correct it, or put a “retire” or a “resurvey” before it."
    :too_small(number, has, asked) => "Field {number} has only {hectares(has, mark)}, so {hectares(asked, mark)} can't be taken from it."
    :still_standing(number) => "Field {number} already stands, and gives nothing. Correct the number, or add “redraw rest from {number} to {number}”."
    :second_rest(number) => "Only one of field {number}'s lines may say “rest”."
    :no_rest(number, on_record, in_lines) => "Field {number} has no rest, since its other lines take {hectares(in_lines, mark)} of the {hectares(on_record, mark)} on record."
    :lines_disagree(number, on_record, in_lines) => "Field {number}'s lines account for {hectares(in_lines, mark)}, but {hectares(on_record, mark)} are on record."
  }
}

// Says that a number meant nothing on a day, and when it last did or first would.
pub fn absence(land: Succession, number: Str, day: Date) -> Text {
  holders = land.plots.filter(plot => plot.number == number)
  hint = if holders.last_where(plot => plot.has_ended_by(day))?.ending is some(ending) {
    " (it was given up on {ending.day})"
  } else if holders.first() is some(first) {
    " (it's first used on {first.since})"
  } else {
    ""
  }

  "No field is numbered {number} on {day}{hint}"
}

spec fn is_called_a_repeat(line: Int, doubts: [Problem]) -> Bool {
  any first: Int { doubts.has(repeat(line, first)) }
}

spec fn has_its_repeats_in(step: Step, doubts: [Problem]) -> Bool {
  pieces = step.note.change.transfers()
  every later, piece in pieces {
    every at in 0..later {
      earlier = pieces[at]
      if (earlier.giver, earlier.taker, earlier.area) == (piece.giver, piece.taker, piece.area) {
        is_called_a_repeat(piece.line, doubts)
      }
    }
  }
}

pub fn about_notes(estate: Estate, today: Date, mark: DecimalMark) -> List<Problem> {
  // No note is followed a second time without a warning, and nor is a line of a redrawing.
  claim every later, step in estate.steps {
    every at in 0..later {
      earlier = estate.steps[at].note
      if earlier.day == step.note.day and earlier.change == step.note.change {
        step.note.change is :redraw(_) or is_called_a_repeat(step.note.line, result)
      }
    }
  }

  claim every step in estate.steps { has_its_repeats_in(step, result) }

  var doubts = mixed_yields(estate)
  doubts.append(repeated_notes(estate.steps))
  for at, step in estate.steps {
    invariant every done in 0..at { has_its_repeats_in(estate.steps[done], doubts) }

    line = step.note.line
    doubts.append(repeated_pieces(step))
    if step.note.day > today {
      message = "This date is still to come, but the note counts as done."
      doubts.append(step.note.lines().map(it => Problem { line: it, message }))
    }

    // A resurvey has no tolerance to keep to, so a slip in one would otherwise go unnoticed.
    if step.note.change is :resurvey(_) and step.difference.abs() > step.area_before / 10 {
      message = "That's over a tenth away from the {hectares(step.area_before, mark)} on record."
      doubts.push(Problem { line, message })
    }
  }

  doubts.sorted_by(problem => problem.line)
}

fn repeated_notes(steps: [Step]) -> List<Problem> {
  repeats(steps.map(it => (it.note.line, (it.note.day, it.note.change.with_lists_sorted()))))
}

// A date's `redraw` lines are all in one step.
fn repeated_pieces(step: Step) -> List<Problem> {
  claim has_its_repeats_in(step, result)

  repeats(step.note.change.transfers().map(it => (it.line, (it.giver, it.taker, it.area))))
}

// Joining fields and then dividing them is how a block was redrawn before there was `redraw`. A
// joined field is followed through that day's other notes, as far as a split makes new ones of it.
fn mixed_yields(estate: Estate) -> List<Problem> {
  var doubts = List<Problem>(), joined = Set<Size>()
  for step in estate.steps {
    change = step.note.change
    for at in step.ended {
      plot = estate.land.plots[at]
      if not joined.has(at) or plot.since != step.note.day { continue }
      if change is :split(_, _) | :move(_, _, _) and plot.heirs().size > 1 {
        number = plot.number else panic("only a field is divided")
        doubts.push(Problem {
          line: step.note.line,
          message: "Field {number} was joined with other ground earlier that day, so dividing it mixes their yields. Use “redraw” to say where each piece went.",
        })
      }

      if change is not :split(_, _) {
        for heir in plot.heirs() { joined.add(heir.plot) }
      }
    }

    if change is :merge(_, taker, _) | :move(_, _, taker) {
      for at in step.drawn {
        if estate.land.plots[at].number == taker { joined.add(at) }
      }
    }
  }

  doubts
}

const still_to_come = "This date is still to come. Check the day, the month and the year."

// `seasons` has none of the records while a note is wrong.
pub fn about_harvests(
  estate: Estate,
  records: [Harvest],
  seasons: Map<Int, Season>,
  today: Date,
  mark: DecimalMark,
) -> List<Problem> {
  // Whatever else becomes of it, a harvest that's dated after today is questioned on its line.
  claim every record in records {
    if record.day > today {
      result.has(Problem { line: record.line, message: still_to_come })
    }
  }

  var doubts = records.filter(it => it.day > today).map(it => doubt(it, still_to_come))
  for _, season in seasons {
    for harvest in season.held_back {
      reason = absence(estate.land, harvest.number, harvest.day)
      doubts.push(doubt(harvest, "{reason}, so {tonnes(harvest.kilos, mark)} are held back."))
    }

    for plot, cuts in cuts_by_plot(season) {
      doubts.append(repeats(cuts.map(cut => (cut.line, (cut.day, cut.kilos)))))
      doubts.append(on_day_of_change(estate, plot, cuts))
      doubts.append(unlikely_yield(estate.land.plots[plot].area, cuts, mark))
    }
  }

  doubts.sorted_by(problem => problem.line)
}

fn doubt(harvest: Harvest, message: Str) -> Problem { Problem { line: harvest.line, message } }

fn cuts_by_plot(season: Season) -> Map<Size, List<Harvest>> {
  var cuts = Map<Size, List<Harvest>>(), seen = Set<Int>()
  for portion in season.portions {
    if seen.add(portion.harvest.line) {
      cuts.get_or_insert(portion.origin, []).push(portion.harvest)
    }
  }

  cuts
}

// Takes each line's number, and what it says.
fn repeats<Saying: Key + Copy>(lines: [(Int, Saying)]) -> List<Problem> {
  claim every later, it in lines {
    every at in 0..later {
      if lines[at].1 == it.1 { is_called_a_repeat(it.0, result) }
    }
  }

  var doubts = List<Problem>(), first_lines = Map<Saying, Int>()
  for (line, saying) in lines {
    if first_lines.get(saying) is some(first) {
      doubts.push(repeat(line, first))
    } else {
      first_lines[saying] = line
    }
  }

  doubts
}

fn repeat(line: Int, first: Int) -> Problem {
  Problem { line, message: "This repeats line {first}. Both are counted." }
}

fn on_day_of_change(estate: Estate, plot: Size, cuts: [Harvest]) -> List<Problem> {
  step = estate.origin_of(plot)
  number = estate.land.plots[plot].number
  is_all_new = estate.new_ground_in(plot) == estate.land.plots[plot].area
  is_reused =
    estate.land.plots[..plot].any(it => it.number == number and it.ending?.day == step.note.day)
  if is_all_new and not is_reused { return [] }
  cuts
    .filter(cut => cut.day == step.note.day)
    .map(
      cut => doubt(
        cut,
        "Field {cut.number} was redrawn that same day. This counts for the new one.",
      )
    )
}

fn unlikely_yield(area: Int, cuts: [Harvest], mark: DecimalMark) -> List<Problem> {
  kilos = cuts.sum(cut => cut.kilos)
  yield = history.tonnes_per_hectare(kilos, F64(area))
  if kilos == 0 or least_likely_yield <= yield <= most_likely_yield { return [] }
  shown = mark.write(yield.to_fixed(1))
  [doubt(cuts[0], "That makes {shown} t/ha for the season. Check the unit and the decimal mark.")]
}
