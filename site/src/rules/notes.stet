// Reads the dated notes that say which hectares went where.
import text_search
import time { Date }
import extra/text_order
import ./field_number
import ./figures { DecimalMark, hectares, listed }
import ./reading { Problem }
import ./succession { Area }
import ./words { Words }

pub data Piece { number: Text, area: Area }
pub data Renaming { from: Text, to: Text }

// One line of a redrawing. An end that has no number is outside, and a line with no area is the
// rest.
pub data Transfer { line: Int, giver: Text?, taker: Text?, area: Area? }
  where giver is not none or (taker is not none and area is not none)

// With just one piece, a figure could pass through a split and not be an estimate.
pub type Pieces = List<Piece> where it.size >= 2

pub type Change =
  | survey(Piece)
  | resurvey(Piece)
  | split(number: Text, pieces: Pieces)
  | merge(numbers: List<Text>, into: Text, area: Area?)
  | renumber(List<Renaming>)
  | move(area: Area, from: Text, to: Text)
  | add(area: Area, to: Text)
  | retire(number: Text, area: Area?)
  | redraw(List<Transfer>)

pub fn Change.transfers(self) -> [Transfer] {
  if self is :redraw(lines) { lines } else { [] }
}

// A note says the same in whatever order it lists its fields.
pub fn Change.with_lists_sorted(self) -> Change {
  match self {
    :split(number, pieces) => :split(number, pieces.sorted_by(piece => piece.number[..]))
    :merge(numbers, merged, area) => :merge(numbers.sorted(), merged, area)
    :renumber(renamings) => :renumber(renamings.sorted_by(renaming => renaming.from[..]))
    else => self
  }
}

pub data Note { line: Int, day: Date, change: Change, remark: Text = "" }

pub fn Note.lines(self) -> List<Int> {
  if @change is :redraw(transfers) { transfers.map(it => it.line) } else { [@line] }
}

pub data Notebook { notes: List<Note> = [], problems: List<Problem> = [] }

pub fn read(text: Str, mark: DecimalMark) -> Notebook {
  var notebook = Notebook {}
  for line in reading.all_lines(text) {
    if not line.has_text() and not has_hashed_number(line) { continue }
    note = read_note(line, mark) catch unreadable {
      notebook.problems.push(Problem { line: line.number, message: unreadable.message })
      continue
    }

    notebook.notes.push(note)
  }

  notebook
}

// In "#5", the # may only mean "number". But one before a date is someone setting that note aside.
fn has_hashed_number(line: reading.Line) -> Bool {
  remark = line.whole.cut('#').1 else return false
  word = remark.split_in(ascii_set(" \t,:;()"))[0]
  field_number.read(word) is not none and figures.read_date(word) is none
}

fn read_note(line: reading.Line, mark: DecimalMark) -> Note {
  if has_hashed_number(line) { fail reading.stray_hash() }

  var words = Words(line.text, mark)
  day = reading.date(words.next())
  change = read_change(edit words, line.number)
  if not words.is_done() {
    fail reading.expected("the note's end, or # and a remark", words.next())
  }

  Note { line: line.number, day, change, remark: line.remark }
}

const into: [Str] = ["into", "as", "to", "em", "como", "para", "no"]
const to: [Str] = ["to", "into", "para", "ao", "a"]
const from: [Str] = ["from", "of", "de", "do"]
const conjunction: [Str] = ["and", "e"]
const at: [Str] = ["at", "as", "is", "with", "com"]
const rest: [Str] = ["rest", "resto"]
const outside: [Str] = ["outside", "fora"]

fn read_change(edit words: Words, line: Int) -> Change {
  verb = words.next()
  match text_search.fold(verb) {
    "survey" | "medir" => :survey(read_piece(edit words))
    "resurvey" | "remedir" => :resurvey(read_piece(edit words))
    "split" | "dividir" => read_split(edit words)
    "merge" | "unir" => read_merge(edit words)
    "renumber" | "renumerar" => read_renumbering(edit words)
    "move" | "passar" => read_move(edit words)
    "add" | "acrescentar" => read_addition(edit words)
    "retire" | "retirar" => read_retirement(edit words)
    "redraw" | "redesenhar" => :redraw([read_transfer(edit words, line)])
    else => fail reading.expected(
      "survey, resurvey, split, merge, renumber, move, add, retire or redraw",
      verb,
    )
  }
}

// 12 at 48.5 ha
fn read_piece(edit words: Words) -> Piece {
  number = words.number()
  words.accept(at)
  Piece { number, area: words.area() }
}

// 12 into 12A 30 ha, 12B 18.5 ha
fn read_split(edit words: Words) -> Change {
  number = words.number()
  words.insist_on(into)
  var pieces: List<Piece> = [read_piece(edit words)]
  while pieces.size < 2 or not words.is_done() {
    words.accept(conjunction)
    pieces.push(read_piece(edit words))
  }

  :split(number, pieces)
}

// 7, 8 into 7 at 61 ha
fn read_merge(edit words: Words) -> Change {
  var numbers: List<Text> = [words.number()]
  while not words.accept(into) {
    if words.is_done() { words.insist_on(into) }
    words.accept(conjunction)
    numbers.push(words.number())
  }

  if numbers.size < 2 {
    fail reading.expected("two or more fields to merge", numbers[0])
  }

  merged = words.number()
  has_area = words.accept(at) or words.is_at_area()
  :merge(numbers, merged, if has_area { words.area() } else { none })
}

// 3 as 4, 4 as 3
fn read_renumbering(edit words: Words) -> Change {
  var renamings = List<Renaming>()
  loop {
    earlier = words.number()
    words.insist_on(into)
    renamings.push(Renaming { from: earlier, to: words.number() })
    if words.is_done() { return :renumber(renamings) }
    words.accept(conjunction)
  }
}

// 4 ha from 9 to 10
fn read_move(edit words: Words) -> Change {
  area = words.area()
  words.insist_on(from)
  giver = words.number()
  words.insist_on(to)
  :move(area, giver, words.number())
}

// 2 ha to 5
fn read_addition(edit words: Words) -> Change {
  area = words.area()
  words.insist_on(to)
  :add(area, words.number())
}

// Either "5" or "3 ha from 5".
fn read_retirement(edit words: Words) -> Change {
  if not words.is_at_area() { return :retire(words.number(), none) }
  area = words.area()
  words.insist_on(from)
  :retire(words.number(), area)
}

// 20 ha from 1 to 7, or rest from 1 to outside
fn read_transfer(edit words: Words, line: Int) -> Transfer {
  area: Area? = if words.accept(rest) { none } else { words.area() }
  words.insist_on(from)
  giver = read_end(edit words)
  words.insist_on(to)
  taker = read_end(edit words)
  if giver is none and taker is none {
    fail reading.Unreadable { message: "Ground from outside has to go to a field." }
  }

  if giver is none and area is none {
    fail reading.Unreadable { message: "Ground from outside needs an area, in place of “rest”." }
  }

  Transfer { line, giver, taker, area }
}

fn read_end(edit words: Words) -> Text? {
  if words.accept(outside) { none } else { words.number() }
}

// Says what a note did, in the past tense.
pub fn Change.describe(self, mark: DecimalMark) -> Text {
  match self {
    :survey(piece) => "{piece.number} surveyed at {hectares(piece.area, mark)}"
    :resurvey(piece) => "{piece.number} resurveyed at {hectares(piece.area, mark)}"
    :split(number, pieces) => "{number} split into {listed(pieces.map(it => it.number))}"
    :merge(numbers, merged, _) => "{listed(numbers)} merged into {merged}"
    :renumber(renamings) => listed(renamings.map(it => "{it.from} renumbered {it.to}"))
    :move(area, giver, taker) => "{hectares(area, mark)} moved from {giver} to {taker}"
    :add(area, taker) => "{hectares(area, mark)} of new ground added to {taker}"
    :retire(number, some(area)) => "{hectares(area, mark)} of {number} retired"
    :retire(number, none) => "{number} retired"
    :redraw(lines) => {
      givers = named(lines.map(it => it.giver), "new ground")
      "{givers} redrawn into {named(lines.map(it => it.taker), "retired land")}"
    }
  }
}

// A large block's fields are counted, since their numbers would fill the page.
const max_named = 12

// As in "7, 8 and retired land".
fn named(ends: [Text?], name_of_outside: Str) -> Text {
  var names = Set.of(ends.filter_map(end => end)).keys()
  text_order.sort_by(edit names, number => number)
  if names.size > max_named { names = [names.size.with_noun("field", "fields")] }
  if ends.has(none) { names.push(name_of_outside) }
  listed(names)
}
