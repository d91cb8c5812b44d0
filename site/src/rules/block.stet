// Redraws a block of fields at once, from the surveyor's list of pieces.
import time { Date }
import extra/text_order
import ./notes { Note, Transfer }
import ./redrawing { Outline, Refusal, Source, Tolerance, are_near }
import ./succession { Area, Succession }

// Makes one note of each date's `redraw` lines, in the place of the first.
pub fn gather(notes: [Note]) -> List<Note> {
  var by_day = notes.filter(note => note.change is :redraw(_)).group_by(note => note.day)
  var gathered = List<Note>()
  for note in notes {
    if note.change is not :redraw(_) {
      gathered.push(note)
    } else if by_day.swap_remove(note.day) is some(together) {
      lines = together.flat_map(it => it.change.transfers())
      remarks = Set.of(together.map(it => it.remark).filter(it => not it.is_empty()))
      gathered.push(Note { ..note, change: :redraw(lines), remark: remarks.keys().join("; ") })
    }
  }

  gathered
}

pub type Mistake =
  | no_such_field(Text)
  | still_standing(Text)
  | second_rest(Text)
  | no_rest(number: Text, on_record: Int, in_lines: Int)
  | areas_disagree(number: Text, on_record: Int, in_lines: Int)

pub data Fault { line: Int, mistake: Mistake }

// A field that gives. `rest` is what's left of it by the lines that state an area.
data Giver { plot: Size, rest: Int }

pub fn outline(
  land: Succession,
  day: Date,
  lines: [Transfer],
  tolerance: Tolerance,
) -> List<Outline> {
  by_giver = lines.group_by(it => it.giver)
  by_taker = lines.group_by(it => it.taker)
  var givers = Map<Text, Giver>(), faults = List<Fault>()
  for giver, own in by_giver {
    number = giver else continue
    plot = land.plot_on(number, day) else {
      faults.append(on_each(own, :no_such_field(number)))
      continue
    }

    area = land.plots[plot].area
    givers[number] = Giver { plot, rest: area - stated_in(own) }
    faults.append(faults_in_areas(number, area, own, tolerance))
  }

  for taker, own in by_taker {
    if taker is some(number) and not by_giver.has(taker) and land.plot_on(number, day) is not none {
      faults.append(on_each(own, :still_standing(number)))
    }
  }

  if not faults.is_empty() { fail Refusal.faulty_lines(faults) }
  in_order_of_ties(by_taker.keys()).map(taker => made_from(by_taker[taker], taker, givers))
}

fn on_each(lines: [Transfer], mistake: Mistake) -> List<Fault> {
  lines.map(it => Fault { line: it.line, mistake })
}

fn stated_in(lines: [Transfer]) -> Int { lines.sum(it => Int(it.area else 0)) }

// `lines` are all those on which the field gives.
fn faults_in_areas(
  number: Str,
  area: Area,
  lines: [Transfer],
  tolerance: Tolerance,
) -> List<Fault> {
  stated = stated_in(lines)
  rests = lines.filter(it => it.area is none)
  var faults = List<Fault>()
  if (rests.is_empty() or stated > area) and not are_near(area, stated, tolerance) {
    faults.push(Fault { line: lines[0].line, mistake: :areas_disagree(number, area, stated) })
  }

  if rests.is_empty() { return faults }
  if stated >= area {
    faults.push(Fault { line: rests[0].line, mistake: :no_rest(number, area, stated) })
  }

  faults + on_each(rests[1..], :second_rest(number))
}

// A tie for an odd kilogram goes to the plot that's drawn first. Numbers such as 3-07 and 3-7 sort
// alike, so their spelling decides between them, and never the order of the lines.
fn in_order_of_ties(takers: [Text?]) -> List<Text?> {
  takers.sorted_by(taker => (taker is none, text_order.sort_key(taker else ""), taker else ""))
}

// `lines` are all those that go to this number, or to outside.
fn made_from(lines: [Transfer], number: Text?, givers: Map<Text, Giver>) -> Outline {
  var sources = List<Source>(), new_ground = 0
  for giver, piece in lines.group_by(it => it.giver) {
    if giver is some(field) {
      sources.push(Source { plot: givers[field].plot, area: area_of(piece, givers) })
    } else {
      new_ground = area_of(piece, givers)
    }
  }

  Outline { number, area: area_of(lines, givers), sources, new_ground }
}

fn area_of(lines: [Transfer], givers: Map<Text, Giver>) -> Int {
  lines.sum(it => it.area else givers[it.giver else panic("outside has no rest")].rest)
}
