// Works out a redrawing: one date's `redraw` lines, which redraw a block of fields at once.
import time { Date }
import extra/text_order
import ./meaning {
  area_in, area_on, fits, is_accounted_for, may_give, may_receive, piece_of, received_by, rest_of,
}
import ./mistakes { Fault, FaultyLines, Mistake }
import ./notes { Change, Note, Transfer }
import ./outlines { Outline, Source, are_distinct, is_called_for, is_used_up }
import ./succession { Area, Succession }
import ./tolerance { Tolerance, are_near }

spec fn redraws_on(notes: [Note], day: Date) -> [Note] {
  notes.filter(it => it.change is :redraw(_)).filter(it => it.day == day)
}

// The first `count` notes, without any `redraw` line that isn't the first of its date.
spec fn leaders(notes: [Note], count: Int) -> [Note] {
  if not (0 < count <= notes.size) { return [] }
  last = notes[count - 1]
  follows = last.change is :redraw(_)
    and any at in 0..count - 1 { notes[at].change is :redraw(_) and notes[at].day == last.day }
  leaders(notes, count - 1) + if follows { [] } else { [last] }
}

// The note is its leader, and if that's a `redraw` line, it has all the others of its date too.
spec fn is_led_by(note: Note, leader: Note, notes: [Note]) -> Bool {
  if leader.change is not :redraw(_) { return note == leader }
  note.line == leader.line
    and note.day == leader.day
    and note.change is :redraw(lines)
    and lines == redraws_on(notes, leader.day).flat_map(it => it.change.transfers())
}

spec fn are_led_by(gathered: [Note], firsts: [Note], notes: [Note]) -> Bool {
  gathered.size == firsts.size and every at, note in gathered { is_led_by(note, firsts[at], notes) }
}

// Makes one note of each date's `redraw` lines, in the place of the first.
pub fn gather(notes: [Note]) -> List<Note> {
  claim are_led_by(result, leaders(notes, notes.size), notes)

  var by_day = notes.filter(note => note.change is :redraw(_)).group_by(note => note.day)
  var gathered = List<Note>()
  for at, note in notes {
    invariant are_led_by(gathered, leaders(notes, at), notes)
    invariant every day, together in by_day { together == redraws_on(notes, day) }
    invariant every it in notes {
      if it.change is :redraw(_) {
        by_day.has(it.day) == not any done in 0..at {
          notes[done].change is :redraw(_) and notes[done].day == it.day
        }
      }
    }

    if note.change is not :redraw(_) {
      gathered.push(note)
    } else if by_day.swap_remove(note.day) is some(together) {
      lines = together.flat_map(it => it.change.transfers())
      remarks = Set.of(together.map(it => it.remark).filter(it => not it.is_empty()))
      gathered.push(Note { ..note, change: :redraw(lines), remark: remarks.keys().join("; ") })
    }
  }

  gathered
}

// Outlines a plot for each number that receives, and one for all the ground that's retired.
pub fn outline(
  land: Succession,
  day: Date,
  lines: List<Transfer>,
  tolerance: Tolerance,
) -> List<Outline> {
  claim succeeds == fits(land, day, :redraw(lines), tolerance)
  claim if succeeds {
    every it in result { is_called_for(it, land, day, :redraw(lines)) }
  }

  claim if succeeds {
    every at, _ in land.plots { is_used_up(at, result, land, day, :redraw(lines)) }
  }

  claim if succeeds {
    every line in lines {
      any it in result { it.number == line.taker }
    }
  }

  faults = faults_in(land, day, lines, tolerance)
  if not faults.is_empty() { fail FaultyLines { faults } }

  givers = givers_in(land, day, lines)
  by_taker = lines.group_by(it => it.taker)
  var outlines = List<Outline>()
  takers = in_order_of_ties(by_taker.keys())
  for at, taker in takers {
    invariant outlines.size == at
    invariant every done, it in outlines {
      it.number == takers[done] and is_made_from(it, land, day, lines)
    }

    outlines.push(
      made_from(
        by_taker[taker],
        taker,
        givers,
        proof_only(land),
        proof_only(day),
        proof_only(lines),
      )
    )
  }

  prove every line in lines { takers.has(line.taker) }
  prove are_outlines(outlines, land, day, lines)
  prove every at, _ in land.plots { is_used_up(at, outlines, land, day, :redraw(lines)) } by {
    uses_up(at, outlines, land, day, lines)
  }

  outlines
}

spec fn are_outlines(outlines: [Outline], land: Succession, day: Date, lines: [Transfer]) -> Bool {
  (every it in outlines { is_made_from(it, land, day, lines) }) and every line in lines {
    any it in outlines { it.number == line.taker }
  }
}

proof fn uses_up(
  at: Size,
  outlines: [Outline],
  land: Succession,
  day: Date,
  lines: List<Transfer>,
) {
  require are_outlines(outlines, land, day, lines)
  claim is_used_up(at, outlines, land, day, :redraw(lines))

  plot = land.plots.get(at) else return
  number = plot.number else return
  if not plot.goes_by(number, day) { return }
  prove every line in lines {
    if line.giver == number {
      any it in outlines {
        it.number == line.taker and any source in it.sources {
          source.plot == at and source.area == piece_of(lines, number, plot.area, line.taker)
        }
      }
    }
  }

  prove every to: Text? {
    if piece_of(lines, number, plot.area, to) > 0 {
      any line in lines { line.giver == number and line.taker == to }
    }
  }
}

fn faults_in(land: Succession, day: Date, lines: [Transfer], tolerance: Tolerance) -> List<Fault> {
  claim result.is_empty() == every it in lines {
    may_give(land, day, lines, it.giver, tolerance) and may_receive(land, day, lines, it.taker)
  }

  by_giver = lines.group_by(it => it.giver)
  var faults = List<Fault>()
  for giver, own in by_giver {
    invariant faults.is_empty() == every other, _ in by_giver {
      _rest.has(other) or may_give(land, day, lines, other, tolerance)
    }

    prove own == lines.filter(it => it.giver == giver)
    number = giver else continue
    faults.append(match land.plot_on(number, day) {
      some(plot) => faults_in_areas(number, land.plots[plot].area, own, tolerance)
      none => on_each(own, :no_such_field(number))
    })
  }

  spec givers_fit = every it in lines { may_give(land, day, lines, it.giver, tolerance) }
  prove every giver, own in by_giver { lines.has(own[0]) and own[0].giver == giver }
  prove faults.is_empty() == givers_fit
  by_taker = lines.group_by(it => it.taker)
  for taker, own in by_taker {
    invariant faults.is_empty()
      == (givers_fit
        and every other, _ in by_taker { _rest.has(other) or may_receive(land, day, lines, other) })

    if taker is some(number) and not by_giver.has(taker) and land.plot_on(number, day) is not none {
      faults.append(on_each(own, :still_standing(number)))
    }
  }

  prove every taker, own in by_taker { lines.has(own[0]) and own[0].taker == taker }
  faults
}

fn on_each(lines: [Transfer], mistake: Mistake) -> List<Fault> {
  lines.map(it => Fault { line: it.line, mistake })
}

fn stated_in(lines: [Transfer]) -> Int { lines.sum(it => Int(it.area else 0)) }

// `lines` are all those on which the field gives.
fn faults_in_areas(
  number: Str,
  area: Area,
  lines: [Transfer],
  tolerance: Tolerance,
) -> List<Fault> {
  claim result.is_empty() == is_accounted_for(lines, area, tolerance)

  stated = stated_in(lines)
  rests = lines.filter(it => it.area is none)
  var faults = List<Fault>()
  if (rests.is_empty() or stated > area) and not are_near(area, stated, tolerance) {
    faults.push(Fault { line: lines[0].line, mistake: :lines_disagree(number, area, stated) })
  }

  if rests.is_empty() { return faults }
  if stated >= area {
    faults.push(Fault { line: rests[0].line, mistake: :no_rest(number, area, stated) })
  }

  faults + on_each(rests[1..], :second_rest(number))
}

// A tie for an odd kilogram goes to the plot that's drawn first. Numbers such as 3-07 and 3-7 sort
// alike, so their spelling decides between them, and never the order of the lines.
fn in_order_of_ties(takers: [Text?]) -> List<Text?> {
  claim is_permutation(result, takers)

  takers.sorted_by(taker => (taker is none, text_order.sort_key(taker else ""), taker else ""))
}

// A field that gives. `rest` is what's left of it by the lines that state an area.
data Giver { plot: Size, rest: Int }

spec fn are_givers(
  givers: Map<Text, Giver>,
  land: Succession,
  day: Date,
  lines: [Transfer],
) -> Bool {
  every it in lines {
    if it.giver is some(number) {
      givers.get(number) is some(giver) and is_giver(giver, number, land, day, lines)
    }
  }
}

spec fn is_giver(
  giver: Giver,
  number: Str,
  land: Succession,
  day: Date,
  lines: [Transfer],
) -> Bool {
  land.plot_on(number, day) == giver.plot
    and giver.rest == rest_of(lines, number, area_on(land, number, day))
}

fn givers_in(land: Succession, day: Date, lines: [Transfer]) -> Map<Text, Giver> {
  claim are_givers(result, land, day, lines)

  var givers = Map<Text, Giver>()
  by_giver = lines.group_by(it => it.giver)
  for giver, own in by_giver {
    invariant every other, _ in by_giver {
      if not _rest.has(other) and other is some(number) {
        givers.get(number) is some(it) and is_giver(it, number, land, day, lines)
      }
    }

    number = giver else continue
    prove own == lines.filter(it => it.giver == number)
    plot = land.plot_on(number, day) else panic("each giver was found")
    givers[number] = Giver { plot, rest: land.plots[plot].area - stated_in(own) }
  }

  givers
}

// The outline has a source for each field that has a line to it, with all of that piece.
spec fn is_made_from(outline: Outline, land: Succession, day: Date, lines: [Transfer]) -> Bool {
  opaque
  to = outline.number
  outline.area == received_by(land, day, lines, to)
    and are_distinct(outline.sources)
    and (every source in outline.sources {
      any line in lines {
        line.taker == to and is_piece(source, line.giver, to, land, day, lines)
      }
    })
    and every line in lines {
      if line.taker == to and line.giver is not none {
        any source in outline.sources { is_piece(source, line.giver, to, land, day, lines) }
      }
    }
}

spec fn is_piece(
  source: Source,
  from: Text?,
  to: Text?,
  land: Succession,
  day: Date,
  lines: [Transfer],
) -> Bool {
  number = from else return false
  land.plot_on(number, day) == source.plot
    and source.area == piece_of(lines, number, area_on(land, number, day), to)
}

// `own` are all the lines that go to this number, or to outside. Only the claim needs the last
// three.
fn made_from(
  own: [Transfer],
  number: Text?,
  givers: Map<Text, Giver>,
  land: ProofOnly<Succession>,
  day: ProofOnly<Date>,
  lines: ProofOnly<List<Transfer>>,
) -> Outline {
  proved require are_givers(givers, land, day, lines)
    and own == lines.filter(it => it.taker == number)
  claim result.number == number and is_made_from(result, land, day, lines)

  var sources = List<Source>(), new_ground = 0
  by_giver = own.group_by(it => it.giver)
  prove every giver, piece in by_giver { own.has(piece[0]) and piece[0].giver == giver }
  for giver, piece in by_giver {
    invariant are_distinct(sources)
    invariant every source in sources {
      any other, _ in by_giver {
        not _rest.has(other) and is_piece(source, other, number, land, day, lines)
      }
    }

    invariant every other, _ in by_giver {
      _rest.has(other)
        or other is none
        or any source in sources { is_piece(source, other, number, land, day, lines) }
    }

    if giver is some(field) {
      prove piece == own.filter(it => it.giver == field)
      source = Source { plot: givers[field].plot, area: area_of(piece, givers) }
      prove is_piece(source, giver, number, land, day, lines)
      sources.push(source)
    } else {
      new_ground = area_of(piece, givers)
    }
  }

  area = area_of(own, givers)
  prove area == received_by(land, day, lines, number)
  Outline { number, area, sources, new_ground }
}

spec fn area_by(line: Transfer, givers: Map<Text, Giver>) -> Int {
  if line.area is some(area) { return area }
  number = line.giver else return 0
  givers.get(number)?.rest else 0
}

fn area_of(lines: [Transfer], givers: Map<Text, Giver>) -> Int {
  claim result == lines.sum(it => area_by(it, givers))

  lines.sum(it => it.area else givers[it.giver else panic("outside has no rest")].rest)
}
