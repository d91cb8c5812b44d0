// The agronomist's own cases of redrawing a block, read back from each stage.
import test_tabs { BrowserTab, css, wait }
import ../rules/helpers as rule_helpers { on_one_day, redraws }
import ./helpers {
  download_by, go_to, harvests_of_both, history_in, open_two_fields, open_with, problems_in,
  rows_of, status_of,
}

with test_tabs

// Each row of the CSV: its field, total, measured and apportioned tonnes, and if it's an estimate.
fn tonnes_in(tab: BrowserTab) -> List<Text> {
  go_to(tab, "history")
  download_by(tab, "Download CSV").rows()[1..].map(cells => cells[1..6].join(" "))
}

const exchange: [Str] = [
  "20 ha from 1 to 2", "rest from 1 to 1", "20 ha from 2 to 1", "rest from 2 to 2",
]

test "two fields exchange ground, in any order and either language" {
  tab = open_two_fields(notes: each(redraws(exchange), redraws(exchange.reversed()), [
    "01/02/2020 redesenhar resto do 1 para 1",
    "01/02/2020 redesenhar 20 ha do 2 para 1",
    "2020-02-01 redraw rest from 2 to 2",
    "01/02/2020 redesenhar 20 ha do 1 para 2",
  ]))
  expect problems_in(tab) == [] and status_of(tab, "records") == "6 notes, 2 harvests"
  expect history_in(tab) == ["1 | 50 | ≈96.0 | ≈96.0", "2 | 50 | ≈84.0 | ≈84.0"]
  expect tonnes_in(tab) == ["1 4800.000 0.000 4800.000 yes", "2 4200.000 0.000 4200.000 yes"]
}

test "a harvest on the day of a redrawing counts for the new field, and is questioned" {
  tab = open_two_fields(
    notes: redraws(exchange),
    harvests: harvests_of_both + ["2020-01-31;1;500", "2020-02-01;1;500"],
  )
  expect problems_in(tab)
    == ["Line 4 Field 1 was redrawn that same day. This counts for the new one."]
  expect tonnes_in(tab) == ["1 5600.000 500.000 5100.000 yes", "2 4400.000 0.000 4400.000 yes"]
}

// Three fields become two, with some ground retired and some new.
fn open_replanting(later_harvests: [Text] = []) -> BrowserTab {
  lines = redraws([
    "30 ha from 1 to 7",
    "20 ha from 1 to 7",
    "rest from 3 to 7",
    "40 ha from 2 to 8",
    "10 ha from 2 to outside",
    "10 ha from outside to 8",
  ])
  open_two_fields(
    notes: lines + ["2019-01-01 survey 3 at 20 ha"],
    harvests: harvests_of_both + ["2019-06-01;3;1000"] + later_harvests,
  )
}

test "fields that go whole stay measured, and new ground lowers no yield" {
  tab = open_replanting()
  expect problems_in(tab) == []
  expect history_in(tab) == ["7 | 70 | 100.0 | 100.0", "8 | 50 | ≈60.0* | ≈60.0"]
  expect tonnes_in(tab) == [
    "7 7000.000 7000.000 0.000 no",
    "8 2400.000 0.000 2400.000 yes",
    "retired land 600.000 0.000 600.000 yes",
  ]
}

test "a later harvest under a number that a redrawing gave up is held back" {
  expect problems_in(open_replanting(later_harvests: ["2020-06-01;1;4000"])) == [
    "Line 4 No field is numbered 1 on 2020-06-01 (it was given up on 2020-02-01), so 4,000 t are held back.",
  ]
}

const resurveyed: [Str] = ["25 ha from 1 to 3", "25.5 ha from 1 to 4", "49.5 ha from 2 to 4"]

test "pieces that are a little off their field still share all of its harvest" {
  tab = open_two_fields(notes: redraws(resurveyed))
  expect history_in(tab) == ["3 | 25 | ≈118.8 | ≈118.8", "4 | 75 | ≈80.4 | ≈80.4"]
  expect tonnes_in(tab) == ["3 2970.297 0.000 2970.297 yes", "4 6029.703 3000.000 3029.703 yes"]
}

test "every field that doesn't add up is to be mended, even if the block does" {
  tab = open_two_fields(notes: redraws([
    "25 ha from 1 to 3", "26 ha from 1 to 4", "49 ha from 2 to 4",
  ]))
  expect problems_in(tab) == [
    "Line 3 Field 1's lines account for 51 ha, but 50 ha are on record.",
    "Line 5 Field 2's lines account for 49 ha, but 50 ha are on record.",
  ]
  expect status_of(tab, "records") == "2 lines to mend"
}

test "no harvest is carried while a redrawing has a line to mend" {
  (lines, line) = each(
    ("rest from 1 to 2", 3),
    ("50 ha from 9 to 3", 3),
    ("50 ha from 1 to 3,rest from 1 to 4", 4),
    ("rest from 1 to 3,rest from 1 to 4", 4),
    ("5 ha from outside to outside", 3),
    ("rest from outside to 3", 3),
  )
  tab = open_two_fields(notes: redraws(lines.split_text(",")))
  expect tab.texts(css(".problems.danger button")) == ["Line {line}"]
  go_to(tab, "history")
  expect tab.count(css(".history")) == 0 and tab.has_text(css(".alert"), "No harvest is carried")
}

test "a field that only gains gives itself its rest, and stays measured" {
  tab = open_two_fields(notes: redraws(["rest from 1 to 2", "rest from 2 to 2"]))
  expect history_in(tab) == ["2 | 100 | 90.0 | 90.0"]
  expect tonnes_in(tab) == ["2 9000.000 9000.000 0.000 no"]
}

test "an odd kilogram goes to the lower number, and not to retired land" {
  (other, rows) = each(
    ("9", ["9 3000.001 0.000 3000.001 yes", "10 3000.000 0.000 3000.000 yes"]),
    ("outside", ["10 3000.001 0.000 3000.001 yes", "retired land 3000.000 0.000 3000.000 yes"]),
  )
  lines = redraws(["25 ha from 1 to 10", "25 ha from 1 to {other}"])
  tab = open_two_fields(notes: each(lines, lines.reversed()), harvests: ["2019-06-01;1;6000.001"])
  expect tonnes_in(tab) == rows.map(row => Text(row))
}

test "a redrawing takes the place of its first line among the day's notes" {
  tab = open_two_fields(notes: on_one_day([
    "renumber 2 as 5",
    "redraw 50 ha from 5 to 6",
    "renumber 6 as 2",
    "redraw 50 ha from 1 to 6",
  ]))
  expect history_in(tab) == ["2 | 100 | 90.0 | 90.0"]
  expect tonnes_in(tab) == ["2 9000.000 9000.000 0.000 no"]
}

test "a redrawing is one entry in the account of hectares" {
  tab = open_replanting()
  go_to(tab, "areas")
  expect rows_of(tab, ".areas")[3..] == [
    "2020-02-01 | 1, 2, 3 and new ground redrawn into 7, 8 and retired land | 120 | +10 | −10 |  | 120",
  ]
  expect tab.texts(css(".stats dd")) == ["130 ha", "−10 ha", "0 ha", "120 ha"]
  expect status_of(tab, "areas") == "Every hectare agrees"
}

test "new ground that goes to two fields is added up, apart from a survey difference" {
  tab = open_two_fields(notes: redraws([
    "30 ha from 1 to 7",
    "20.4 ha from 1 to 8",
    "2 ha from outside to 7",
    "8 ha from outside to 8",
  ]))
  expect history_in(tab)
    == ["2 | 50 | 60.0 | 60.0", "7 | 32 | ≈119.0* | ≈119.0", "8 | 28.4 | ≈119.0* | ≈119.0"]
  go_to(tab, "areas")
  expect rows_of(tab, ".areas")[2..] == [
    "2020-02-01 | 1 and new ground redrawn into 7 and 8 | 50 | +10 |  | Field 1: +0.4 (0.8%) | 60.4",
  ]
  expect tab.texts(css(".stats dd")) == ["110 ha", "0 ha", "+0.4 ha", "110.4 ha"]
}

test "each field's survey difference is shown, even if they cancel out" {
  tab = open_two_fields(notes: each(redraws(resurveyed), redraws(resurveyed.reversed())))
  go_to(tab, "areas")
  expect rows_of(tab, ".areas")[2..] == [
    "2020-02-01 | 1 and 2 redrawn into 3 and 4 | 100 |  |  | Field 1: +0.5 (1.0%) Field 2: −0.5 (1.0%) | 100",
  ]
  expect status_of(tab, "areas") == "2 survey differences"
}

fn mixes(line: Int, field: Int) -> Text {
  "Line {line} Field {field} was joined with other ground earlier that day, so dividing it mixes their yields. Use “redraw” to say where each piece went."
}

test "an exchange by two moves keeps its figures, and the second is questioned" {
  tab = open_two_fields(notes: on_one_day(["move 20 ha from 1 to 2", "move 20 ha from 2 to 1"]))
  expect problems_in(tab) == [mixes(4, 2)]
  expect history_in(tab) == ["1 | 50 | ≈102.9 | ≈102.9", "2 | 50 | ≈77.1 | ≈77.1"]
}

test "a merged field is still shared evenly, and its split is only questioned that same day" {
  day = each("2020-02-01", "2020-02-02")
  tab = open_two_fields(notes: [
    "2020-02-01 merge 1, 2 into 1",
    "{day} split 1 into 1 50 ha, 2 50 ha",
  ])
  expect problems_in(tab) == if day == "2020-02-01" { [mixes(4, 1)] } else { [] }
  expect history_in(tab) == ["1 | 50 | ≈90.0 | ≈90.0", "2 | 50 | ≈90.0 | ≈90.0"]
}

test "the lookup says where an old field's ground is today" {
  tab = open_two_fields(notes: redraws(exchange))
  go_to(tab, "succession")
  tab.type("Field", "1")
  tab.type("On", "2019-06-01")
  expect tab.texts(css(".story > div")) == [
    "2019-01-01 1 surveyed at 50 ha",
    "2020-02-01 1 and 2 redrawn into 1 and 2",
    "Today ≈60% in field 1 and ≈40% in field 2",
  ]
}

test "a redrawing is drawn as one step, with each of its five pieces and no other field" {
  tab = open_replanting()
  go_to(tab, "succession")
  expect tab.texts(css(".day")) == ["2019-01-01", "2020-02-01"]
  expect tab.texts(css(".band text:not(.last)"))
    == ["1 50 ha", "7 70 ha", "3 20 ha", "2 50 ha", "8 50 ha", "Retired 10 ha"]
  expect (tab.count(css(".ribbon")), tab.count(css(".ribbon.new-ground"))) == (5, 1)
}

// Each of 300 fields gives a quarter to its own number, and a quarter to each of the next three.
test "a redrawing of 1,200 lines balances, and every stage opens" {
  set_time_limit(120s)
  var notes = List<Text>(), harvests = List<Text>()
  for number in 1..=300 {
    notes.push("2019-01-01 survey {number} at 40 ha")
    harvests.push("2019-06-01;{number};{3000 + 4 * number}")
    for ahead in 0..4 {
      notes.push("2020-02-01 redraw 10 ha from {number} to {(number + ahead - 1) % 300 + 1}")
    }
  }

  tab = open_with([notes.join("\n")], [harvests.join("\n")])
  expect status_of(tab, "records") == "1,500 notes, 300 harvests"
  rows = tonnes_in(tab)
  expect [rows[0], rows[3]] == ["1 3898.000 0.000 3898.000 yes", "4 3010.000 0.000 3010.000 yes"]
  go_to(tab, "carrying")
  expect tab.texts(css(".balances td:nth-child(3), .balances .badge")) == ["1,080,600.000", "0 kg"]
  go_to(tab, "areas")
  tab.type("Find a note", "redrawn")
  wait(1s)
  expect rows_of(tab, ".areas")
    == ["2020-02-01 | 300 fields redrawn into 300 fields | 12,000 |  |  |  | 12,000"]
  go_to(tab, "succession")
  tab.click("Only related fields")
  expect (tab.count(css(".band")), tab.count(css(".ribbon"))) == (600, 1_200)
}
