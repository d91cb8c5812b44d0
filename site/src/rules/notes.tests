import sim
import ./helpers { date }

fn change_in(text: Str, mark: DecimalMark = :point) -> Change? {
  read("2020-01-01 {text}", mark).notes.first().map(note => note.change)
}

fn problem_in(text: Str) -> Text {
  read(text, :point).problems.map(problem => problem.message).join(" ")
}

fn piece(number: Str, area: Area) -> Piece { Piece { number, area } }

test "each kind of note is read" {
  expect change_in("survey 12 at 48.5 ha") == some(:survey(piece("12", 485_000)))
  expect change_in("resurvey 12 at 48 ha") == some(:resurvey(piece("12", 480_000)))
  expect change_in("split 12 into 12a 30 ha, 12B 18.5 ha")
    == some(:split("12", [piece("12A", 300_000), piece("12B", 185_000)]))
  expect change_in("merge 7, 8 and 9 into 7") == some(:merge(["7", "8", "9"], "7", none))
  expect change_in("merge 7 + 8 into 1 at 2 ha") == some(:merge(["7", "8"], "1", 20_000))
  expect change_in("renumber 3 as 4, 4 as 3")
    == some(:renumber([Renaming { from: "3", to: "4" }, Renaming { from: "4", to: "3" }]))
  expect change_in("move 4 ha from 9 to 10") == some(:move(40_000, "9", "10"))
  expect change_in("add 2ha to field 5") == some(:add(20_000, "5"))
  expect change_in("Retire 5") == some(:retire("5", none))
  expect change_in("retire 3 hectares of 5") == some(:retire("5", 30_000))
}

test "notes can be in Portuguese, with decimal commas" {
  expect change_in("medir talhão 12 com 48,5 ha", mark: :comma) == change_in("survey 12 48.5 ha")
  expect change_in("dividir 12 em 1 (30,5 ha),2 (18 ha)", mark: :comma)
    == change_in("split 12 into 1 30.5ha,2 18ha")
  expect change_in("unir talhões 7,8 e 9 em 7", mark: :comma) == change_in("merge 7 8 9 into 7")
  expect change_in("passar 4 ha do 9 para 10") == change_in("move 4 ha from 9 to 10")
}

fn transfer(giver: Text?, taker: Text?, area: Area?) -> Change? {
  some(:redraw([Transfer { line: 1, giver, taker, area }]))
}

test "a redrawing's line is written as a move is, or with the rest, or with outside" {
  expect change_in("redraw 20ha of field 01 into 7a") == transfer("1", "7A", 200_000)
  expect change_in("Redraw Rest from 1 to Outside") == transfer("1", none, none)
  expect change_in("redesenhar resto do 1 para fora") == transfer("1", none, none)
  expect change_in("redesenhar 3,5 ha de fora para 7", mark: :comma) == transfer(none, "7", 35_000)
}

test "ground from outside has an area, and goes to a field" {
  expect problem_in("2020-01-01 redraw 5 ha from outside to outside")
    == "Ground from outside has to go to a field."
  expect problem_in("2020-01-01 redraw rest from outside to 3")
    == "Ground from outside needs an area, in place of “rest”."
}

test "only a redrawing knows the rest, or outside" {
  expect change_in(each("move rest from 1 to 2", "move 5 ha from 1 to outside")) is none
}

test "a note keeps its line, its day and its remark" {
  notebook = read("# Old book\n\n10/03/2018: retire 5  # reservoir\n", :point)
  expect notebook.problems == []
  expect notebook.notes
    == [Note { line: 3, day: date("2018-03-10"), change: :retire("5", none), remark: "reservoir" }]
}

test "a note that can't be read says what was expected" {
  expect problem_in("retire 5")
    == "Expected a date such as 2021-08-31 or 31/08/2021, but found “retire”."
  expect problem_in("2020-01-01 move 4 ha to 10 from 9") == "Expected “from”, but found “to”."
  expect problem_in("2020-01-01 merge 7, 8") == "Expected “into”, but it's missing."
  expect problem_in("2020-01-01 survey 1 at 0 ha")
    == "Expected an area of more than 0 ha, but found “0”."
  expect problem_in("2020-01-01 survey 1 at 40 acres")
    == "Expected an area such as 30 ha, but found “40”."
  expect problem_in("2020-01-01 retire 5 and 6")
    == "Expected the note's end, or # and a remark, but found “and”."
}

test "a split needs two pieces, and a merger two fields" {
  expect change_in("split 1 into 2 5 ha") is none
  expect change_in("merge 1 into 2") is none
}

test "every line is either a note or a problem" (text: Text) {
  notebook = read("2020-01-01 split 1 into {text}", :point)
  lines = reading.all_lines("2020-01-01 split 1 into {text}")
    .filter(line => line.has_text() or has_hashed_number(line))
  expect notebook.notes.size + notebook.problems.size == lines.size
}

test "a change is described in the past tense" {
  expect change_in("merge 7, 8, 9 into 7")?.describe(:point) == "7, 8 and 9 merged into 7"
  expect change_in("move 4.5 ha from 9 to 10")?.describe(:comma) == "4,5 ha moved from 9 to 10"
}

test "a # before a number doesn't hide a note, or the rest of one" {
  note = each("#3 2020-01-01 renumber 1 as 2", "2020-01-01 renumber 3 as 4, #5 as 3")
  expect problem_in(note)
    == "A # starts a remark. Take it out if this line counts, or else put a space after it."
}

test "a note can be set aside, or have a remark, with no space after the #" {
  notebook = read("#2020-01-01 retire 4\n#01/01/2020: retire 4\n2020-01-01 retire 5 #dam", :point)
  expect notebook.problems == [] and notebook.notes.map(note => note.remark) == ["dam"]
}

test "a # before any figure of any kind of note is reported" {
  words = each(
    "survey 12 at 48 ha",
    "resurvey 12 at 48 ha",
    "split 12 into 1 30 ha, 2 18 ha, T3 0.2 ha",
    "merge 7, 8 into 7 60 ha",
    "renumber 3 as 4, T5 as 3, 6 as 7",
    "move 4 ha from 9 to 10",
    "add 2 ha to 5",
    "retire 3 ha from 5",
    "redraw 4 ha from 9 to 10",
    "redraw rest from 9 to 10",
  ).split_text(" ")
  for at, word in words {
    if not word.bytes.any(byte => byte.is_digit()) { continue }
    notebook = read("2020-01-01 {words[..at].join(" ")} #{words[at..].join(" ")}", :point)
    expect notebook.notes == [] and notebook.problems.size == 1
  }
}

test "no field's number is made of half an area, or by dropping its letter" {
  expect problem_in("2020-01-01 medir talhão 48,5 ha")
    == "Expected a field number and then its area, but found “48,5”."
  expect change_in("dividir 12 em 60,50 ha, 39,50 ha", mark: :comma) is none
  expect problem_in("2020-01-01 retire 12 E")
    == "Expected the note's end, or # and a remark, but found “E”."
}

// F stands for a field's number, and A for an area.
const forms: [Str] = [
  "survey F A",
  "resurvey F A",
  "split F into F A , F A e F A",
  "merge F , F and F into F",
  "merge F e F into F A",
  "renumber F as F , F as F and F as F",
  "move A from F to F",
  "add A to F",
  "retire F",
  "retire A from F",
  "redraw A from F to F",
  "redraw rest from F to F",
]

fn written_out(words: [Str], area: Str) -> Text {
  words.join(" ").replace("F", "12").replace("A", "{area} ha").replace(" ,", ",")
}

test "any note is reported if a number is missing before its area, or has come apart" {
  words = each(forms).split_text(" ")
  (area, mark) = each(("30,5", DecimalMark.comma), ("1,200", DecimalMark.point))
  expect change_in(written_out(words, area), mark: mark) is not none
  for at, word in words {
    if word != "F" { continue }
    for slip in ["12 D", "12 E", ""] {
      if slip.is_empty() and words.get(at + 1) != "A" { continue }
      note = written_out(words[..at] + [slip] + words[at + 1..], area)
      expect (note, change_in(note, mark: mark) is none) == (note, true)
    }
  }
}

type Glyph = zero | five | comma | point
type Glyphs = List<Glyph> where it.size <= 6

test "any note's area is read as it would be by itself, or the note is refused" (
  start: Glyphs,
  mark: DecimalMark,
) {
  figure = start.map(glyph => ["0", "5", ",", "."][Int(glyph)]).join("") + "5"
  alone = figures.read_amount(figure, :hectares, mark)
  written = sim.one_of(["{figure} ha", "{figure}ha", "({figure} hectares)"])
  for form in forms {
    words = form.split_text(" ")
    for at, word in words {
      if word != "A" { continue }
      note = written_out(words[..at] + ["*"] + words[at + 1..], "7")
      meant = if alone is some(area) {
        change_in(note.replace("*", hectares(area, mark)), mark: mark)
      } else {
        none
      }

      expect (note, change_in(note.replace("*", written), mark: mark)) == (note, meant)
    }
  }
}

test "a comma between the items of a list may have a space on either side, or none" {
  note = each("split 1 into 3 20 ha|4 30 ha", "merge 1|2|3 into 4", "renumber 1 as 2|2 as 1")
  listed = change_in(note.replace("|", each(",", ", ", " ,", " , ")), mark: each(DecimalMark.all))
  expect listed is not none and listed == change_in(note.replace("|", " and "))
}
