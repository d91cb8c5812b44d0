// What a note means, for the claims. It's in terms of field numbers, and none of it is ever run.
import time { Date }
import ./notes { Change, Note, Transfer }
import ./succession { Ending, Plot, Succession }

// Whether the note takes ground from the field that has this number.
pub spec fn takes(change: Change, number: Str) -> Bool {
  match change {
    :survey(_) => false
    :resurvey(piece) => number == piece.number
    :split(field, _) | :add(_, field) | :retire(field, _) => number == field
    :merge(fields, _, _) => fields.any(field => field == number)
    :renumber(renamings) => renamings.any(it => it.from == number)
    :move(_, giver, taker) => number == giver or number == taker
    :redraw(lines) => lines.any(it => it.giver == number)
  }
}

// Whether a field that the note takes, of area `whole`, gives `area` to the one that's numbered
// `to` afterwards. Retired land has no number.
pub spec fn gives(change: Change, number: Str, whole: Int, to: Text?, area: Int) -> Bool {
  area > 0 and match change {
    :survey(_) => false
    :resurvey(_) | :add(_, _) => to == number and area == whole
    :split(_, pieces) => pieces.any(piece => to == piece.number and area == piece.area)
    :merge(_, merged, _) => to == merged and area == whole
    :renumber(renamings) => area == whole and renamings.any(it => it.from == number and to == it.to)
    :move(moved, giver, taker) => if number == giver {
      (to == taker and area == moved) or (to == giver and area == whole - moved)
    } else {
      to == taker and area == whole
    }
    :retire(_, part) => (to is none and area == (part else whole))
      or (to == number and area == whole - (part else whole))
    :redraw(lines) => area == piece_of(lines, number, whole, to)
  }
}

// What a field's lines leave of it, apart from any that says "rest".
pub spec fn rest_of(lines: [Transfer], number: Str, whole: Int) -> Int {
  whole - lines.filter(it => it.giver == number).sum(it => Int(it.area else 0))
}

// The lines with these two ends, added up.
pub spec fn piece_of(lines: [Transfer], number: Str, whole: Int, to: Text?) -> Int {
  lines
    .filter(it => it.taker == to)
    .filter(it => it.giver == number)
    .sum(it => it.area else rest_of(lines, number, whole))
}

pub proof fn has_a_line(lines: [Transfer], number: Str, whole: Int, to: Text?) {
  claim if piece_of(lines, number, whole, to) > 0 {
    any it in lines { it.giver == number and it.taker == to }
  }
}

// All the lines that go to this number, or to outside, added up.
pub spec fn received_by(land: Succession, day: Date, lines: [Transfer], to: Text?) -> Int {
  lines.filter(it => it.taker == to).sum(it => area_in(it, land, day, lines))
}

pub spec fn area_in(line: Transfer, land: Succession, day: Date, lines: [Transfer]) -> Int {
  if line.area is some(area) { return area }
  number = line.giver else return 0
  rest_of(lines, number, area_on(land, number, day))
}

// One field's lines account for its hectares, either with one rest or within the tolerance.
pub spec fn is_accounted_for(own: [Transfer], whole: Int, tolerance: Int) -> Bool {
  rests = own.count(it => it.area is none)
  stated = own.sum(it => Int(it.area else 0))
  if rests == 0 { is_near(stated, whole, tolerance) } else { rests == 1 and stated < whole }
}

pub spec fn may_give(
  land: Succession,
  day: Date,
  lines: [Transfer],
  from: Text?,
  tolerance: Int,
) -> Bool {
  number = from else return true
  whole = area_on(land, number, day)
  whole > 0 and is_accounted_for(lines.filter(it => it.giver == from), whole, tolerance)
}

// The number is free, or is that of a field that gives.
pub spec fn may_receive(land: Succession, day: Date, lines: [Transfer], to: Text?) -> Bool {
  number = to else return true
  area_on(land, number, day) == 0 or lines.any(it => it.giver == number)
}

pub spec fn area_on(land: Succession, number: Str, day: Date) -> Int {
  if land.plot_on(number, day) is some(at) { land.plots[at].area } else { 0 }
}

// The fields that the note takes are there, each is named once, and the areas are near enough.
pub spec fn fits(land: Succession, day: Date, change: Change, tolerance: Int) -> Bool {
  match change {
    :survey(_) => true
    :resurvey(piece) => area_on(land, piece.number, day) > 0
    :split(field, pieces) => area_on(land, field, day) > 0
      and all_differ(pieces.map(it => it.number))
      and is_near(pieces.sum(it => it.area), area_on(land, field, day), tolerance)
    :merge(fields, _, stated) => are_fields(land, fields, day)
      and if stated is some(area) {
        is_near(area, fields.sum(it => area_on(land, it, day)), tolerance)
      } else {
        true
      }
    :renumber(renamings) => are_fields(land, renamings.map(it => it.from), day)
    :move(moved, giver, taker) =>
      giver != taker and area_on(land, giver, day) >= moved and area_on(land, taker, day) > 0
    :add(_, field) | :retire(field, none) => area_on(land, field, day) > 0
    :retire(field, some(part)) => area_on(land, field, day) >= part
    :redraw(lines) => every it in lines {
      may_give(land, day, lines, it.giver, tolerance) and may_receive(land, day, lines, it.taker)
    }
  }
}

pub spec fn are_fields(land: Succession, numbers: [Text], day: Date) -> Bool {
  all_differ(numbers) and every number in numbers { area_on(land, number, day) > 0 }
}

pub spec fn all_differ(numbers: [Text]) -> Bool {
  every i, a in numbers {
    every j, b in numbers { i == j or a != b }
  }
}

spec fn is_near(stated: Int, on_record: Int, percent: Int) -> Bool {
  on_record * (100 - percent) <= stated * 100 <= on_record * (100 + percent)
}

// Whether the note draws a plot with this number and area.
pub spec fn draws(land: Succession, day: Date, change: Change, number: Text?, area: Int) -> Bool {
  match change {
    :survey(piece) | :resurvey(piece) => number == piece.number and area == piece.area
    :split(_, pieces) => pieces.any(piece => number == piece.number and area == piece.area)
    :merge(_, merged, some(stated)) => number == merged and area == stated
    :merge(fields, merged, none) =>
      number == merged and area == fields.sum(it => area_on(land, it, day))
    :renumber(renamings) =>
      renamings.any(it => number == it.to and area == area_on(land, it.from, day))
    :move(moved, giver, taker) => (number == giver and area == area_on(land, giver, day) - moved)
      or (number == taker and area == area_on(land, taker, day) + moved)
    :add(added, field) => number == field and area == area_on(land, field, day) + added
    :retire(field, _) => gives(change, field, area_on(land, field, day), number, area)
    :redraw(lines) => area == received_by(land, day, lines, number)
  }
}

// The plot ended on the note's day, and its heirs are just those that the note gives it, once each.
pub spec fn ends_by(note: Note, plot: Plot, after: Succession, first_new: Int) -> Bool {
  number = plot.number else return false
  ending = plot.ending else return false
  heirs = ending.heirs
  ending.day == note.day
    and (every heir in heirs { first_new <= heir.plot < after.plots.size })
    and (every at in 1..heirs.size { heirs[at - 1].plot < heirs[at].plot })
    and (every heir in heirs {
      gives(note.change, number, plot.area, after.plots[heir.plot].number, heir.area)
    })
    and every to: Text? {
      every area: Int {
        if gives(note.change, number, plot.area, to, area) {
          any heir in heirs { after.plots[heir.plot].number == to and heir.area == area }
        }
      }
    }
}

// An earlier plot ended if the note takes it, and is otherwise just as it was.
pub spec fn fares_by(note: Note, at: Size, before: Succession, after: Succession) -> Bool {
  opaque
  was = before.plots.get(at) else return false
  plot = after.plots.get(at) else return false
  is_taken = was.ending is none and was.number is some(number) and takes(note.change, number)
  if not is_taken { return plot == was }
  plot.number == was.number
    and plot.area == was.area
    and plot.since == was.since
    and ends_by(note, plot, after, before.plots.size)
}

// The note ended the fields that it takes, drew what it says, and changed nothing else.
pub spec fn is_followed(note: Note, before: Succession, after: Succession) -> Bool {
  opaque
  first_new = before.plots.size
  first_new <= after.plots.size
    and (note.change is not :survey(_) or after.plots.size == first_new + 1)
    and (every line in note.change.transfers() {
      any at in first_new..after.plots.size { after.plots[at].number == line.taker }
    })
    and (every at, _ in before.plots { fares_by(note, at, before, after) })
    and every at in first_new..after.plots.size {
      plot = after.plots[at]
      plot.since == note.day
        and plot.ending is none
        and draws(before, note.day, note.change, plot.number, plot.area)
    }
}

// No note changes what a number meant on an earlier day.
pub proof fn the_past_stays(
  note: Note,
  before: Succession,
  after: Succession,
  number: Str,
  day: Date,
) {
  require is_followed(note, before, after) and day < note.day
  claim after.plot_on(number, day) == before.plot_on(number, day)
}

// A redrawing hands a field's ground, and so its kilograms, only to places that its own lines name.
pub proof fn no_ground_strays(note: Note, before: Succession, after: Succession, at: Size) {
  require note.change is :redraw(_) and is_followed(note, before, after)
  require at < before.plots.size and before.plots[at].ending is none
  claim every heir in after.plots[at].heirs() {
    any line in note.change.transfers() {
      line.giver is not none
        and line.giver == before.plots[at].number
        and line.taker == after.plots[heir.plot].number
    }
  }

  prove fares_by(note, at, before, after)

  number = before.plots[at].number else return
  prove every heir in after.plots[at].heirs() {
    any line in note.change.transfers() {
      line.giver == number and line.taker == after.plots[heir.plot].number
    }
  } by {
    has_a_line(
      note.change.transfers(),
      number,
      before.plots[at].area,
      after.plots[heir.plot].number,
    )
  }
}

// The order of a redrawing's lines changes no piece's area, and no field's.
pub proof fn order_is_ignored(
  a: [Transfer],
  b: [Transfer],
  land: Succession,
  day: Date,
  number: Str,
  whole: Int,
  to: Text?,
) {
  require is_permutation(a, b)
  claim piece_of(a, number, whole, to) == piece_of(b, number, whole, to)
  claim received_by(land, day, a, to) == received_by(land, day, b, to)

  prove every other: Text {
    every area: Int { rest_of(a, other, area) == rest_of(b, other, area) }
  }

  prove every it in a { area_in(it, land, day, a) == area_in(it, land, day, b) }
}
