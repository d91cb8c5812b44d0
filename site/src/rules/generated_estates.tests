// Compares generated estates with a model that knows nothing of plots. It lives through the days in
// order, and keeps a heap of cane for each season on each field, which it tips from one to another.
import csv
import sim
import time { Date, Month }
import ./doubts
import ./estate { Estate }
import ./figures { DecimalMark }
import ./full_csv
import ./harvests { Harvest }
import ./helpers { date, estate_from, harvests_from }
import ./history
import ./seasons { Season, Weight }
import ./tolerance { Tolerance }
import ./yields_csv

// `coverage` is the part of the ground that has a record. The page rounds each of the `cuts` at
// each split and the model doesn't, so they may be `rounding` kilograms apart.
data Heap {
  measured: Int = 0,
  apportioned: F64 = 0.0,
  is_estimate: Bool = false,
  coverage: F64 = 0.0,
  cuts: Set<Int> = Set(),
  rounding: F64 = 0.0,
}

data Ground { area: Int, heaps: Map<Int, Heap> = Map() }

// One of several pieces, whose areas add up to `whole`.
fn Ground.piece(self, area: Int, whole: Int) -> Ground {
  part = F64(area) / F64(whole)
  var piece = Ground { area }
  for year, heap in @heaps {
    piece.heaps[year] = Heap {
      ..heap,
      measured: 0,
      apportioned: (F64(heap.measured) + heap.apportioned) * part,
      is_estimate: true,
      rounding: heap.rounding * part + F64(heap.cuts.size),
    }
  }

  piece
}

fn Ground.absorb(edit self, other: Ground) {
  area = @area + other.area
  for year in @heaps.keys() { @heaps[year].coverage *= F64(@area) / F64(area) }
  for year, heap in other.heaps {
    edit mine = @heaps.get_or_insert(year, Heap {})
    mine.measured += heap.measured
    mine.apportioned += heap.apportioned
    mine.is_estimate = mine.is_estimate or heap.is_estimate
    mine.coverage += heap.coverage * F64(other.area) / F64(area)
    mine.rounding += heap.rounding
    for cut in heap.cuts { mine.cuts.add(cut) }
  }

  @area = area
}

// `notes` has a paragraph for each day.
data Farm {
  first_month: Month,
  tolerance: Tolerance,
  today: Date,
  fields: Map<Int, Ground> = Map(),
  retired: Ground = Ground { area: 0 },
  held_back: Map<Int, Int> = Map(),
  recorded: Map<Int, Int> = Map(),
  brought_in: Int = 0,
  notes: List<Text> = [],
  cuts: List<Text> = [],
}

// With so few, a number is soon reused.
const numbers: [Int] = [1, 2, 3, 9, 10, 12]

fn ha(area: Int) -> Text { figures.hectares(area, :point) }

fn insert_anywhere<T: Owned>(edit items: List<T>, take item: T) {
  items.insert(Sim.below(items.size + 1), item)
}

fn shuffled(items: [Int]) -> List<Int> {
  var mixed = List<Int>()
  for item in items { insert_anywhere(edit mixed, item) }
  mixed
}

fn Farm.free_numbers(self) -> List<Int> { shuffled(numbers.filter(it => not @fields.has(it))) }

fn Farm.give_up(edit self, number: Int) -> Ground {
  @fields.swap_remove(number) else panic("that number is in use")
}

fn Farm.new_ground(edit self) -> Ground {
  area = 1 + Sim.below(900_000)
  @brought_in += area
  Ground { area }
}

// Takes some of a field, or all of it.
fn Farm.take_from(edit self, number: Int) -> Ground {
  ground = @give_up(number)
  area = if Sim.below(3) == 0 { ground.area } else { 1 + Sim.below(ground.area) }
  if area == ground.area { return ground }
  @fields[number] = ground.piece(ground.area - area, ground.area)
  ground.piece(area, ground.area)
}

// What another survey might find, up to the very edge of the tolerance.
fn Farm.roughly(self, area: Int) -> Int {
  most = area * @tolerance / 100
  max(1, area + sim.one_of([0, most, -most, Sim.below(2 * most + 1) - most]))
}

type Change = survey | resurvey | split | merge | renumber | move | add | retire | redraw

// Returns the note to write, if such a change can be made. A redrawing has a line for each piece.
fn Farm.make(edit self, change: Change) -> Text? {
  used = shuffled(@fields.keys())
  match change {
    :survey => {
      number = try @free_numbers().first()
      @fields[number] = @new_ground()
      "survey {number} at {ha(@fields[number].area)}"
    }
    :resurvey => {
      number = try used.first()
      @fields[number].area = 1 + Sim.below(900_000)
      "resurvey {number} at {ha(@fields[number].area)}"
    }
    :split => @split(try used.first(), 2 + Sim.below(3))
    :merge => @merge(used[..min(used.size, 2 + Sim.below(2))])
    :renumber => @renumber(used[..min(used.size, 1 + Sim.below(3))])
    :move => {
      [giver, taker, ..] = used else return none
      part = @take_from(giver)
      @fields[taker].absorb(part)
      "move {ha(part.area)} from {giver} to {taker}"
    }
    :add => {
      number = try used.first()
      added = @new_ground()
      @fields[number].absorb(added)
      "add {ha(added.area)} to {number}"
    }
    :retire => {
      number = try used.first()
      part = @take_from(number)
      @retired.absorb(part)
      gives_area = @fields.has(number) or Sim.below(2) == 0
      if gives_area { "retire {ha(part.area)} of {number}" } else { "retire {number}" }
    }
    :redraw => @redraw(used[..min(used.size, Sim.below(5))])
  }
}

fn Farm.split(edit self, number: Int, count: Int) -> Text? {
  whole = @roughly(@fields[number].area)
  if whole < count or @fields.size - 1 + count > numbers.size { return none }
  ground = @give_up(number)
  var left = whole, pieces = List<Text>()
  for at, piece in @free_numbers()[..count] {
    to_come = count - at - 1
    area = if to_come == 0 { left } else { 1 + Sim.below(left - to_come) }
    left -= area
    @fields[piece] = ground.piece(area, whole)
    pieces.push("{piece} {ha(area)}")
  }

  "split {number} into {pieces.join(", ")}"
}

fn Farm.merge(edit self, parts: [Int]) -> Text? {
  if parts.size < 2 { return none }
  var merged = Ground { area: 0 }
  for part in parts { merged.absorb(@give_up(part)) }
  number = @free_numbers()[0]
  var note = "merge {parts.map(part => "{part}").join(", ")} into {number}"
  if Sim.below(2) == 1 {
    merged.area = @roughly(merged.area)
    note.add(" at {ha(merged.area)}")
  }

  @fields[number] = merged
  note
}

fn Farm.renumber(edit self, earlier: [Int]) -> Text? {
  if earlier.is_empty() { return none }
  grounds = earlier.map(number => @give_up(number))
  later = if Sim.below(2) == 0 { shuffled(earlier) } else { @free_numbers() }
  for at, ground in grounds { @fields[later[at]] = ground }
  "renumber {List.filled_by(earlier.size, at => "{earlier[at]} as {later[at]}").join(", ")}"
}

// All the givers are taken up before any piece is laid down. A place with no number is outside.
fn Farm.redraw(edit self, givers: [Int]) -> Text? {
  grounds = givers.map(number => @give_up(number))
  free = @free_numbers()
  takers = free[..min(free.size, 1 + Sim.below(4))]
  var lines = List<Text>()
  for at, ground in grounds {
    has_rest = Sim.below(2) == 0
    whole = if has_rest { ground.area } else { @roughly(ground.area) }
    var pieces = Map<Int?, Int>()
    for i, area in parts_of(whole) {
      place: Int? = if Sim.below(5) == 0 { none } else { sim.one_of(takers) }
      pieces.get_or_insert(place, 0) += area
      amount = if has_rest and i == 0 { "rest" } else { ha(area) }
      to = place.map(number => "{number}") else "outside"
      insert_anywhere(edit lines, "redraw {amount} from {givers[at]} to {to}")
    }

    for place, area in pieces {
      @lay_down(
        if pieces.size == 1 { Ground { ..ground, area } } else { ground.piece(area, whole) },
        place,
      )
    }
  }

  for _ in 0..if takers.is_empty() { 0 } else { Sim.below(3) } {
    (added, number) = (@new_ground(), sim.one_of(takers))
    @lay_down(added, number)
    insert_anywhere(edit lines, "redraw {ha(added.area)} from outside to {number}")
  }

  if lines.is_empty() { none } else { lines.join("\n") }
}

fn parts_of(whole: Int) -> List<Int> {
  var parts = List<Int>(), left = whole
  while left > 0 {
    part = if parts.size == 3 or Sim.below(3) == 0 { left } else { 1 + Sim.below(left) }
    parts.push(part)
    left -= part
  }

  parts
}

fn Farm.lay_down(edit self, ground: Ground, place: Int?) {
  if place is some(number) {
    @fields.get_or_insert(number, Ground { area: 0 }).absorb(ground)
  } else {
    @retired.absorb(ground)
  }
}

fn Farm.cut(edit self, number: Int, kilos: Int) {
  insert_anywhere(edit @cuts, "{@today} {number} {kilos / 1000}.{(kilos % 1000).zero_pad(3)}")
  year = (Int(@today.year) * 12 + @today.month - @first_month) / 12
  @recorded.get_or_insert(year, 0) += kilos
  if not @fields.has(number) {
    @held_back.get_or_insert(year, 0) += kilos
    return
  }

  edit heap = @fields[number].heaps.get_or_insert(year, Heap {})
  heap.measured += kilos
  heap.coverage = 1.0
  heap.cuts.add(@cuts.size)
}

// A day's changes come before its harvests. The days are written down in any order. A day has
// one redrawing at most, and all but its first line are scattered among the notes that follow it.
fn Farm.live(edit self, changes: [Change], cuts: [u32]) {
  var notes = List<Text>(), later_lines = List<Text>(), redrawn_by: Int? = none
  for change in changes {
    if change == :redraw and redrawn_by is not none { continue }
    note = @make(change) else continue
    lines = note.lines()
    notes.push(lines[0])
    for line in lines[1..] { later_lines.push(line) }
    if change == :redraw { redrawn_by = notes.size }
  }

  if redrawn_by is some(first) {
    for line in later_lines {
      notes.insert(first + Sim.below(notes.size - first + 1), line)
    }
  }

  insert_anywhere(edit @notes, notes.map(note => "{@today} {note}").join("\n"))
  for kilos in cuts {
    @cut(sim.one_of(numbers), sim.one_of([Int(kilos), Sim.below(9_000_000)]))
  }

  @today = @today.plus_days(sim.one_of([1, 1, 30, 200])) else panic("that's a date")
}

type Changes = List<Change> where it.size <= 4
type Cuts = List<u32> where it.size <= 4
type Days = List<(Changes, Cuts)> where it.size <= 40
data Story { first_month: Month, tolerance: Tolerance, days: Days }

fn Story.lived(self) -> Farm {
  var farm = Farm { first_month: @first_month, tolerance: @tolerance, today: date("1999-12-30") }
  farm.live([:survey, :survey, :survey], [0, 1, 1_000])
  for (changes, cuts) in @days { farm.live(changes, cuts) }
  farm
}

// What the page makes of the farm's records.
fn Farm.converted(self) -> (Estate, Map<Int, Season>) {
  found = estate_from(@notes.map(note => note[..]), tolerance: @tolerance)
  expect found.refused is none
  (found, seasons.convert(found.land, @records(), @first_month))
}

fn Farm.records(self) -> List<Harvest> { harvests_from(@cuts.map(cut => cut[..])) }

fn compare(weight: Weight, heap: Heap) {
  expect (weight.measured, weight.is_estimate) == (heap.measured, heap.is_estimate)
  expect (F64(weight.apportioned) - heap.apportioned).abs() <= heap.rounding
}

test "the history agrees with living through the years" (story: Story) {
  farm = story.lived()
  (found, by_season) = farm.converted()
  fields = history.of_fields(found, by_season)
  expect fields.map(field => field.number) == farm.fields.keys().sorted().map(it => "{it}")
  for at, number in farm.fields.keys().sorted() {
    (field, ground) = (fields[at], farm.fields[number])
    expect field.area == ground.area
    expect field.figures.keys().sorted() == ground.heaps.keys().sorted()
    for year, heap in ground.heaps {
      compare(field.figures[year].weight, heap)
      expect (field.figures[year].coverage / heap.coverage - 1.0).abs() < 1e-9
    }
  }
}

test "each season's retired and held-back kilograms are the model's" (story: Story) {
  farm = story.lived()
  (found, by_season) = farm.converted()
  expect by_season.keys().sorted() == farm.recorded.keys().sorted()
  for year, season in by_season {
    balance = season.balance(found.land)
    compare(balance.retired, farm.retired.heaps.get(year) else Heap {})
    expect balance.held_back == (farm.held_back.get(year) else 0)
    expect balance.total() == farm.recorded[year]
  }
}

test "the estate's hectares are the model's" (story: Story) {
  farm = story.lived()
  today = farm.fields.values().sum(ground => ground.area)
  expect farm.converted().0.area_balance() == estate.AreaBalance {
    brought_in: farm.brought_in,
    retired: farm.retired.area,
    difference: today + farm.retired.area - farm.brought_in,
    today,
  }
}

test "the order of a redrawing's lines changes nothing" (story: Story) {
  var farm = story.lived()
  farm.live([:redraw], [])
  (found, by_season) = farm.converted()
  for edit paragraph in farm.notes {
    var lines = paragraph.lines().map(line => Text(line))
    places = List.filled_by(lines.size, at => Int(at)).filter(at => lines[at].contains("redraw"))
    for at in places { lines.swap(at, sim.one_of(places)) }
    paragraph = lines.join("\n")
  }

  (again, by_season_again) = farm.converted()
  expect again.land == found.land and again.area_balance() == found.area_balance()
  expect history.of_fields(again, by_season_again) == history.of_fields(found, by_season)
}

test "each step's survey differences add up to its own" (story: Story) {
  found = story.lived().converted().0
  for step in found.steps {
    expect step.differences(found.land).sum(it => it.area) == step.difference
  }
}

test "a harvest is questioned if its number meant another plot the day before" (story: Story) {
  // Few stories give up a number and use it again on one day, so each ends with some that may.
  var farm = story.lived()
  for change in Change.all { farm.live([sim.one_of(Change.all), change], [1, 2, 3]) }

  (found, by_season) = farm.converted()
  questioned = doubts.about_harvests(found, farm.records(), by_season, farm.today, :point)
    .filter(doubt => doubt.message.contains("that same day"))
    .map(doubt => doubt.line)
  for portion in by_season.values().flat_map(season => season.portions) {
    harvest = portion.harvest
    eve = harvest.day.plus_days(-1) else panic("that's a date")
    earlier = found.land.plot_on(harvest.number, eve) else continue
    expect questioned.has(harvest.line) == (earlier != portion.origin)
  }
}

test "just the harvests after today are said to be still to come, once each" (story: Story) {
  farm = story.lived()
  (found, by_season) = farm.converted()
  records = farm.records()
  today = sim.one_of(records).day.plus_days(Sim.below(3) - 1) else panic("that's a date")
  questioned = doubts.about_harvests(found, records, by_season, today, :point)
    .filter(doubt => doubt.message.contains("still to come"))
  expect questioned.map(doubt => doubt.line)
    == records.filter(it => it.day.day_number() > today.day_number()).map(it => it.line)
}

// Retired land and held-back harvests have no area in the full CSV.
data Row { name: Text, heap: Heap, area: Int? = none }

fn Farm.rows_in(self, year: Int) -> List<Row> {
  var rows = @fields.keys().sorted().filter_map(number => {
    ground = @fields[number]
    some(Row { name: "{number}", heap: try ground.heaps.get(year), area: ground.area })
  })

  if @retired.heaps.get(year) is some(heap) { rows.push(Row { name: "retired land", heap }) }
  if @held_back.get(year) is some(kilos) {
    rows.push(Row { name: "held back", heap: Heap { measured: kilos } })
  }

  rows
}

// Reads a figure that has just so many decimals, as a count of its last place.
fn units_in(cell: Str, places: Int, mark: DecimalMark) -> Int {
  (whole, some(decimals)) = cell.cut_text(mark.symbol) else panic("a figure has decimals")
  expect decimals.size == places
  "{whole}{decimals}".parse_digits(10) else panic("a figure has only digits")
}

// Returns the row's kilograms.
fn compare_row(cells: [Text], row: Row, mark: DecimalMark) -> Int {
  [total, measured, apportioned] =
    cells[2..5].map(cell => units_in(cell, 3, mark)) else panic("there are three")
  expect total == measured + apportioned
  expect cells[5] == if row.heap.is_estimate { "yes" } else { "no" }
  compare(Weight { measured, apportioned, is_estimate: cells[5] == "yes" }, row.heap)
  if row.area is some(area) {
    recorded = F64(area) * row.heap.coverage
    yield = F64(total) / 1000.0 / (recorded / 10_000.0)
    expect units_in(cells[6], 4, mark) == area
    expect is_rounded(cells[7], recorded / 10_000.0, 0.0001, mark)
    expect is_rounded(cells[8], yield, 0.01, mark)
  } else {
    expect cells[6..] == ["", "", ""]
  }

  total
}

fn is_rounded(cell: Str, exact: F64, last_place: F64, mark: DecimalMark) -> Bool {
  shown = cell.replace(mark.thousands, "?").replace(mark.symbol, ".").to_float() else return false
  (shown - exact).abs() <= last_place / 2.0 + exact * 1e-9
}

fn Farm.label_of(self, year: Int) -> Text {
  as_text = if @recorded.keys().any(it => 2000 <= it <= 2011) { "'" } else { "" }
  if @first_month == 1 { "{year}" } else { "{as_text}{year}/{"{year + 1}"[2..]}" }
}

test "the full CSV has the model's rows and marks, and adds up" (story: Story, mark: DecimalMark) {
  farm = story.lived()
  (found, by_season) = farm.converted()
  fields = history.of_fields(found, by_season)
  text = full_csv.write(found.land, by_season, fields, [], farm.first_month, mark)
  lines = csv.rows(text, if mark == :comma { ';' } else { ',' })
  expect lines[0].join(" ")
    == "season field total_t measured_t apportioned_t is_estimate area_ha recorded_ha yield_t_per_ha"

  var next = 1
  for year in farm.recorded.keys().sorted() {
    label = farm.label_of(year)
    var kilos = 0
    for row in farm.rows_in(year) {
      if lines.get(next) is some(cells) and cells[..2] == [label, row.name] {
        kilos += compare_row(cells, row, mark)
        next += 1
      } else {
        // Retired land and held-back harvests only get a row if they have a kilogram.
        expect row.area is none and row.heap.measured == 0
        expect row.heap.apportioned <= row.heap.rounding
      }
    }

    expect kilos == farm.recorded[year]
  }

  expect next == lines.size
}

// Compares a yield and its mark with these heaps together, each on the hectares that it covers.
fn compare_yield(cell: Str, estimate: Str, heaps: [Heap], area: Int, mark: DecimalMark) {
  if heaps.is_empty() {
    expect (cell, estimate) == ("", "")
    return
  }

  var kilos = 0.0, rounding = 0.0, hectares = 0.0
  for heap in heaps {
    kilos += F64(heap.measured) + heap.apportioned
    rounding += heap.rounding
    hectares += F64(area) * heap.coverage / 10_000.0
  }

  (shown, exact) = (F64(units_in(cell, 2, mark)) / 100.0, kilos / 1000.0 / hectares)
  expect (shown - exact).abs() <= 0.005 + rounding / 1000.0 / hectares + exact * 1e-9
  expect estimate == if heaps.any(heap => heap.is_estimate) { "yes" } else { "no" }
}

test "the yields are the model's, with its means and marks" (story: Story, mark: DecimalMark) {
  farm = story.lived()
  (found, by_season) = farm.converted()
  years = farm.recorded.keys().sorted()
  text = yields_csv.write(years, history.of_fields(found, by_season), [], farm.first_month, mark)
  lines = csv.rows(text, if mark == :comma { ';' } else { ',' })
  labels = years.map(year => farm.label_of(year))
  var headings = "field area_ha {labels.join(" ")} mean_t_per_ha"
  has_marks = farm.fields.any((_, ground) => ground.heaps.any((_, heap) => heap.is_estimate))
  if has_marks {
    for label in labels { headings.add(" is_estimate_{label.replace("'", "")}") }
    headings.add(" is_estimate_mean")
  }

  expect lines[0].join(" ") == headings
  expect lines.size == 1 + farm.fields.size
  for at, number in farm.fields.keys().sorted() {
    (cells, ground) = (lines[1 + at], farm.fields[number])
    expect cells.size == lines[0].size
    expect cells[0] == "{number}" and units_in(cells[1], 4, mark) == ground.area

    // The mean comes after the seasons, and has all their heaps.
    for i in 0..=years.size {
      heaps = (if i < years.size { years[i..i + 1] } else { years[..] }).filter_map(
        year => ground.heaps.get(year)
      )
      cell = cells[2 + i]
      unmarked = if cell.is_empty() { "" } else { "no" }
      estimate = if has_marks { cells[3 + years.size + i][..] } else { unmarked }
      compare_yield(cell, estimate, heaps, ground.area, mark)
    }
  }
}

test "the two files have the very same yields" (story: Story, mark: DecimalMark) {
  farm = story.lived()
  (found, by_season) = farm.converted()
  (years, fields) = (by_season.keys().sorted(), history.of_fields(found, by_season))
  separator: csv.Separator = if mark == :comma { ';' } else { ',' }
  full =
    csv.rows(full_csv.write(found.land, by_season, fields, [], farm.first_month, mark), separator)
  yields = csv.rows(yields_csv.write(years, fields, [], farm.first_month, mark), separator)

  // This undoes the pivot, leaving out the empty cells.
  var unfolded = List<(Text, Text, Text)>()
  for column in 2..2 + years.size {
    for row in yields[1..] {
      if not row[column].is_empty() { unfolded.push((yields[0][column], row[0], row[column])) }
    }
  }

  expect unfolded
    == full[1..]
      .filter(row => row[1] != "retired land" and row[1] != "held back")
      .map(row => (row[0], row[1], row[8]))
}
