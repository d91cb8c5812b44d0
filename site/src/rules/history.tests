import ./figures
import ./helpers { estate_from, harvests_from }

fn fields_after(notes: Str, harvests: [Str]) -> List<Field> {
  estate = estate_from(["2015-01-01 survey 1 at 100 ha", "2015-01-01 survey 2 at 25 ha", notes])
  of_fields(estate, seasons.convert(estate.land, harvests_from(harvests), 1))
}

fn yield_in(field: Field, year: Int) -> Text { field.yield_of(field.figures[year]).to_fixed(1) }

test "today's fields are listed in the order of their numbers, without retired land" {
  fields =
    fields_after("2020-01-01 split 1 into 10 50 ha, 1A 50 ha\n2021-01-01 retire 1 ha of 2", [])
  expect fields.map(field => field.number) == ["1A", "2", "10"]
  expect fields[0].mean_yield() is none
}

test "ground that has no record doesn't pull a yield down" {
  cuts = ["2018-06-01 1 8000", "2019-06-01 1 6000", "2019-06-01 2 3000"]
  merged = fields_after("2020-01-01 merge 1, 2 into 3", cuts)[0]
  expect (yield_in(merged, 2018), merged.figures[2018].coverage) == ("80.0", 0.8)
  expect (yield_in(merged, 2019), merged.figures[2019].is_partial()) == ("72.0", false)

  // That's 17,000 t from 225 ha.
  expect merged.mean_yield()?.to_fixed(2) == "75.56"
}

test "new ground doesn't pull earlier yields down, but a better survey corrects them" {
  expect yield_in(fields_after("2020-01-01 add 25 ha to 1", ["2018-06-01 1 8000"])[0], 2018)
    == "80.0"
  resurveyed = fields_after("2020-01-01 resurvey 1 at 125 ha", ["2018-06-01 1 8000"])[0]
  expect yield_in(resurveyed, 2018) == "64.0" and not resurveyed.figures[2018].is_partial()
}

test "ground that's cut before and after a renumbering counts once" {
  cuts = ["2020-05-01 1 3000", "2020-05-02 1 1000", "2020-09-01 3 4000"]
  expect yield_in(fields_after("2020-07-01 renumber 1 as 3", cuts)[1], 2020) == "80.0"
}

// The model below knows nothing of plots. It lives through the days in order, and keeps a heap of
// cane on each field, which it tips from one number to another.
type Number = Int where 1 <= it <= 4
type Percent = Int where 1 <= it <= 99

type Event =
  | cut(Number, u32)
  | split(Number, Number, Percent)
  | merge(Number, Number)
  | swap(Number, Number)
  | move(Number, Number, Percent)
  | retire(Number, Percent)
  | next_year

data Heap { measured: F64 = 0.0, apportioned: F64 = 0.0, is_estimate: Bool = false }
data Ground { area: Int, heaps: Map<Int, Heap> = Map() }

fn Ground.divide(edit self, percent: Int) -> Ground {
  var part = Ground { area: @area * percent / 100 }
  for year, heap in copy @heaps {
    whole = heap.measured + heap.apportioned
    moved = whole * F64(part.area) / F64(@area)
    part.heaps[year] = Heap { apportioned: moved, is_estimate: true }
    @heaps[year] = Heap { apportioned: whole - moved, is_estimate: true }
  }

  @area -= part.area
  part
}

fn Ground.absorb(edit self, other: Ground) {
  @area += other.area
  for year, heap in other.heaps {
    edit mine = @heaps.get_or_insert(year, Heap {})
    mine.measured += heap.measured
    mine.apportioned += heap.apportioned
    mine.is_estimate = mine.is_estimate or heap.is_estimate
  }
}

fn ha(area: Int) -> Text { figures.hectares(area, :point) }

fn can_divide(farm: Map<Int, Ground>, number: Int) -> Bool {
  farm.get(number) is some(ground) and ground.area >= 100
}

// Returns the note to write, if the event is a change that could be made.
fn redraw(edit farm: Map<Int, Ground>, event: Event) -> Text? {
  match event {
    :split(a, b, percent) if can_divide(farm, a) and not farm.has(b) => {
      part = farm[a].divide(percent)
      farm[b] = part
      "split {a} into {a} {ha(farm[a].area)}, {b} {ha(farm[b].area)}"
    }
    :merge(a, b) if a != b and farm.has(a) and farm.has(b) => {
      gone = try farm.swap_remove(a)
      farm[b].absorb(gone)
      "merge {a}, {b} into {b}"
    }
    :swap(a, b) if a != b and farm.has(a) => {
      first = try farm.swap_remove(a)
      second = farm.swap_remove(b)
      farm[b] = first
      other = second else return "renumber {a} as {b}"
      farm[a] = other
      "renumber {a} as {b}, {b} as {a}"
    }
    :move(a, b, percent) if a != b and can_divide(farm, a) and farm.has(b) => {
      part = farm[a].divide(percent)
      farm[b].absorb(part)
      "move {ha(part.area)} from {a} to {b}"
    }
    :retire(a, percent) if can_divide(farm, a) => "retire {ha(farm[a].divide(percent).area)} of {a}"
    else => none
  }
}

test "the history agrees with living through the years" (events: List<Event>) {
  var farm = Map.of([1, 2, 3], number => (number, Ground { area: number * 170_000 }))
  var notes = farm.map((number, ground) => "2000-01-01 survey {number} at {ha(ground.area)}")
  var cuts = List<Text>(), day = helpers.date("2000-01-01")
  for event in events {
    day = day.plus_days(if event is :next_year { 365 } else { 1 }) else panic("that's a date")
    if event is :cut(number, kilos) {
      cuts.push("{day} {number} {figures.write_amount(kilos, :tonnes, :point)}")
      if edit farm.get(number) is some(ground) {
        ground.heaps.get_or_insert(day.year, Heap {}).measured += F64(kilos)
      }
    } else if redraw(edit farm, event) is some(note) {
      notes.push("{day} {note}")
    }
  }

  estate = estate_from(notes.reversed().map(note => note[..]), tolerance: 0)
  expect estate.refused is none
  areas = estate.area_balance()
  expect areas.brought_in - areas.retired == areas.today and areas.difference == 0
  converted = seasons.convert(estate.land, harvests_from(cuts.map(cut => cut[..])), 1)
  fields = of_fields(estate, converted)
  expect fields.map(field => field.number) == farm.keys().sorted().map(number => "{number}")

  // Each harvest may be rounded by a kilogram at each note.
  for field in fields {
    compare(field, farm[field.number.to_int() else 0], cuts.size * notes.size)
  }
}

fn compare(field: Field, ground: Ground, rounding: Int) {
  expect field.area == ground.area
  expect field.figures.keys().sorted() == ground.heaps.keys().sorted()
  for year, heap in ground.heaps {
    weight = field.figures[year].weight
    expect weight.is_estimate == heap.is_estimate
    expect F64(weight.measured) == heap.measured
    expect (F64(weight.apportioned) - heap.apportioned).abs() <= F64(rounding)
  }
}
