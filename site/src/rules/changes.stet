// Works out what any kind of note does to the ground, and checks its areas.
import time { Date }
import ./meaning { all_differ, are_fields, area_on, fits }
import ./mistakes { Mistake }
import ./notes { Change, Piece }
import ./outlines { Outline, Source, are_distinct, is_called_for, is_used_up }
import ./redrawing
import ./succession { Area, Succession }
import ./tolerance { Tolerance, are_near }

pub fn outline(land: Succession, day: Date, change: Change, tolerance: Tolerance) -> List<Outline> {
  claim succeeds == fits(land, day, change, tolerance)
  claim if succeeds {
    every it in result { is_called_for(it, land, day, change) }
  }

  claim if succeeds {
    every at, _ in land.plots { is_used_up(at, result, land, day, change) }
  }

  claim if succeeds and change is :survey(_) { result.size == 1 }
  claim if succeeds {
    every line in change.transfers() {
      any it in result { it.number == line.taker }
    }
  }

  match change {
    :survey(piece) => [
      Outline { number: piece.number, area: piece.area, sources: [], new_ground: piece.area },
    ]
    :resurvey(piece) => [
      Outline { number: piece.number, area: piece.area, sources: [find(land, piece.number, day)] },
    ]
    :split(number, pieces) => split(find(land, number, day), pieces, tolerance)
    :merge(numbers, merged, area) => [merge(find_each(land, numbers, day), merged, area, tolerance)]
    :renumber(renamings) => {
      fields = find_each(land, renamings.map(it => it.from), day)
      List.filled_by(fields.size, i => made_of(renamings[i].to, [fields[i]]))
    }
    :move(area, giver, taker) => {
      fields = find_each(land, [giver, taker], day)
      part = Source { plot: fields[0].plot, area }
      remainder(giver, fields[0], area) + [made_of(taker, [fields[1], part])]
    }
    :add(area, taker) => {
      field = find(land, taker, day)
      [Outline { number: taker, area: field.area + area, sources: [field], new_ground: area }]
    }
    :retire(number, area) => {
      field = find(land, number, day)
      part = Source { plot: field.plot, area: area else field.area }
      remainder(number, field, part.area) + [made_of(none, [part])]
    }
    :redraw(lines) => redrawing.outline(land, day, lines, tolerance)
  }
}

// The source is the whole of the field that has this number on this day.
spec fn is_field(source: Source, land: Succession, number: Str, day: Date) -> Bool {
  source.plot < land.plots.size
    and source.area == land.plots[source.plot].area
    and source.area == area_on(land, number, day)
    and every at, plot in land.plots { plot.goes_by(number, day) == (at == source.plot) }
}

fn find(land: Succession, number: Str, day: Date) -> Source {
  claim succeeds == (area_on(land, number, day) > 0)
  claim if succeeds { is_field(result, land, number, day) }

  plot = land.plot_on(number, day) else fail Mistake.no_such_field(number)
  Source { plot, area: land.plots[plot].area }
}

fn find_each(land: Succession, numbers: [Text], day: Date) -> List<Source> {
  claim succeeds == are_fields(land, numbers, day)
  claim if succeeds { result.size == numbers.size and are_distinct(result) }
  claim if succeeds {
    every at, source in result { is_field(source, land, numbers[at], day) }
  }

  claim if succeeds {
    result.sum(source => source.area) == numbers.sum(it => area_on(land, it, day))
  }

  check_for_repeats(numbers)
  numbers.map(number => find(land, number, day))
}

fn check_for_repeats(numbers: [Text]) {
  claim succeeds == all_differ(numbers)

  var seen = Set<Text>()
  for number in numbers {
    if not seen.add(number) { fail Mistake.named_twice(number) }
  }
}

fn made_of(take number: Text?, take sources: List<Source>) -> Outline {
  Outline { number, area: sources.sum(source => source.area), sources }
}

// What's left of a field once an area has been taken from it, if anything is.
fn remainder(number: Str, field: Source, taken: Area) -> List<Outline> {
  if taken > field.area { fail Mistake.too_small(number, field.area, taken) }
  area = Area.of(field.area - taken) else return []
  [made_of(number, [Source { plot: field.plot, area }])]
}

fn split(field: Source, pieces: [Piece], tolerance: Tolerance) -> List<Outline> {
  check_for_repeats(pieces.map(piece => piece.number))
  check_areas(field.area, pieces.sum(piece => piece.area), tolerance)
  pieces.map(piece => made_of(piece.number, [Source { plot: field.plot, area: piece.area }]))
}

fn merge(take fields: List<Source>, number: Str, stated: Area?, tolerance: Tolerance) -> Outline {
  merged = made_of(number, fields)
  area = stated else return merged
  check_areas(merged.area, area, tolerance)
  Outline { ..merged, area }
}

fn check_areas(on_record: Int, in_note: Int, tolerance: Tolerance) {
  claim succeeds == ((in_note - on_record).abs() * 100 <= on_record * tolerance)

  if not are_near(on_record, in_note, tolerance) { fail Mistake.areas_disagree(on_record, in_note) }
}
