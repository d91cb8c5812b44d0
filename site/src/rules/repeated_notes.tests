// Draws notes from so few choices that they often repeat, and writes each in any way that it can
// be.
import sim
import ./doubts
import ./helpers { date, estate_from }

// The fields are large enough for any of these to be followed, however often.
const surveys: List<Text> = [
  "2019-01-01 survey 1 at 900 ha",
  "2019-01-01 survey 2 at 900 ha",
  "2019-01-01 survey 3 at 900 ha",
  "2019-01-01 survey 4 at 10 ha",
]

type Kind = renumber | move | add | retire | resurvey | redraw | split_and_merge | survey_and_retire
type Kinds = List<Kind> where it.size <= 30

// Two notes say the same if they have the same `meaning`. `items` are a list, in any order.
data Draft { meaning: Text, items: List<Text> = [] }

fn drafts_of(kind: Kind) -> List<Draft> {
  (field, other) = sim.one_of([(1, 2), (2, 1), (1, 3)])
  area = 1 + Sim.below(2)
  match kind {
    :renumber => [
      Draft { meaning: "renumber *", items: ["{field} as {other}", "{other} as {field}"] },
    ]
    :move => [Draft { meaning: "move {area} ha from {field} to {other}" }]
    :add => [Draft { meaning: "add {area} ha to {field}" }]
    :retire => [Draft { meaning: "retire {area} ha from {field}" }]
    :resurvey => [Draft { meaning: "resurvey {field} at {900 + area} ha" }]
    :redraw => {
      ends = sim.one_of(["1 to 1", "1 to outside", "outside to 1"])
      [Draft { meaning: "redraw {area} ha from {ends}" }]
    }
    :split_and_merge => [
      Draft { meaning: "split 4 into *", items: ["4 {area} ha", "5 {10 - area} ha"] },
      Draft { meaning: "merge * into 4", items: ["4", "5"] },
    ]
    :survey_and_retire => [
      Draft { meaning: "survey 6 at {area} ha" },
      Draft { meaning: "retire 6" },
    ]
  }
}

table in_other_words(word: Str) -> Str? {
  "renumber" => "renumerar"
  "move"     => "passar"
  "add"      => "acrescentar"
  "retire"   => "retirar"
  "resurvey" => "remedir"
  "redraw"   => "redesenhar"
  "split"    => "dividir"
  "merge"    => "unir"
  "survey"   => "MEDIR"
  "from"     => "do"
  "to"       => "para"
  "outside"  => "fora"
  "1"        => "01"
  else       => none
}

fn Draft.written(self, day: Int) -> Text {
  items = if Sim.below(2) == 0 { @items } else { @items.reversed() }
  words = @meaning.replace("*", items.join(" and ")).words().list().map(word => {
    Text(if Sim.below(2) == 0 { word } else { in_other_words(word) else word })
  })

  on = sim.one_of(["2020-02-0{day}", "{day}/2/2020"])
  "{on} {words.join(" ")}{sim.one_of(["", " # fence", " # cerca"])}"
}

test "just the notes that say what an earlier one does that day are called repeats" (kinds: Kinds) {
  var lines = surveys, expected = List<Text>(), said = List<(Int, Text, List<Text>)?>()
  for day in 1..=2 { lines.push("2020-02-0{day} redraw rest from 1 to 1") }
  said.grow_by(lines.size, none)
  for kind in kinds {
    day = 1 + Sim.below(2)
    for draft in drafts_of(kind) {
      lines.push(draft.written(day))
      saying = some((day, Text(draft.meaning), draft.items.sorted()))
      if said.find(saying) is some(at) {
        expected.push("{lines.size}: This repeats line {at + 1}. Both are counted.")
      }

      said.push(saying)
    }
  }

  estate = estate_from([lines.join("\n")])
  expect estate.refused is none
  repeats = doubts.about_notes(estate, date("2025-01-01"), :point)
    .filter(doubt => doubt.message.contains("repeats"))
    .map(doubt => "{doubt.line}: {doubt.message}")
  expect (lines, repeats) == (lines, expected)
}
