import ./carrying
import ./doubts
import ./estate { Estate }
import ./helpers { carried, equal_fields, estate_from, on_one_day, redraws, today }

// The notes begin on line 3, below the surveys.
fn block_with(notes: [Text], tolerance: Tolerance = 1) -> Estate {
  estate_from([(equal_fields + notes).join("\n")], tolerance: tolerance)
}

fn redrawn(lines: [Str], tolerance: Tolerance = 1) -> Estate {
  block_with(redraws(lines), tolerance: tolerance)
}

fn to_mend(lines: [Str], tolerance: Tolerance = 1) -> List<Text> {
  estate = redrawn(lines, tolerance: tolerance)
  refused = estate.refused else return []
  doubts.explain(refused, estate.land, :point).map(it => "{it.line}: {it.message}")
}

test "each field that receives has the sum of its pieces" {
  lines = [
    "20 ha from 1 to 7",
    "rest from 1 to 1",
    "4 ha from 1 to outside",
    "3 ha from outside to 7",
  ]
  expect today(redrawn(lines)) == "2=50 1=26 7=23 retired=4"
  expect today(redrawn(["rest from 1 to 2", "rest from 2 to 1"])) == "1=50 2=50"
  expect today(redrawn(["rest from 1 to outside", "9 ha from outside to 1"]))
    == "2=50 1=9 retired=50"
  expect today(redrawn(["9 ha from outside to 3"])) == "1=50 2=50 3=9"
}

test "a date's lines happen together, in the place of the first" {
  estate = block_with(on_one_day([
    "renumber 2 as 5",
    "redraw 50 ha from 5 to 6 # road",
    "renumber 6 as 2",
    "redraw 20 ha from 1 to 6 # dam",
    "redraw 30 ha from 1 to 6 # road",
  ]))
  expect today(estate) == "2=100"
  expect estate.steps[2..].map(it => (it.note.line, it.note.remark))
    == [(3, ""), (4, "road; dam"), (5, "")]
}

test "each date has a redrawing of its own, wherever its lines are written" {
  estate = estate_from([
    "2021-01-01 redraw 10 ha from 3 to 5",
    "2020-01-01 redraw 20 ha from 1 to 3",
    "2019-01-01 survey 1 at 50 ha",
    "2021-01-01 redraw rest from 3 to 6",
    "01/01/2020 redraw rest from 1 to 4",
  ])
  expect today(estate) == "4=30 5=10 6=10" and estate.steps.size == 3
}

test "a field is split just if it goes to two or more places" {
  expect carried(1_000, redrawn(["30 ha from 1 to 7", "rest from 1 to 7", "rest from 2 to 7"]))
    == "7=1000"
  expect carried(1_000, redrawn(["49.5 ha from 1 to 7"])) == "7=1000"
  expect carried(1_000, redrawn(["rest from 1 to outside"])) == "retired=1000"
  expect carried(1_000, redrawn(["rest from 1 to 1", "5 ha from 1 to outside"]))
    == "≈ 1=900 retired=100"
}

test "a tie goes to the lower number, with retired land last, in either order" {
  (a, b, shares) = each(
    ("10", "9", "≈ 9=3000001 10=3000000"),
    ("10", "outside", "≈ 10=3000001 retired=3000000"),
    ("12A", "12", "≈ 12=3000001 12A=3000000"),
    ("3-7", "3-07", "≈ 3-07=3000001 3-7=3000000"),
  )
  expect carried(6_000_001, redrawn(["25 ha from 1 to {a}", "25 ha from 1 to {b}"])) == shares
  expect carried(6_000_001, redrawn(["25 ha from 1 to {b}", "25 ha from 1 to {a}"])) == shares
}

test "the largest remainder comes before the lower number" {
  expect carried(1, redrawn(["24 ha from 1 to 3", "rest from 1 to outside"])) == "≈ 3=0 retired=1"
}

test "each field has to add up by itself, to the very edge of the tolerance" {
  expect to_mend(["25 ha from 1 to 3", "25.5 ha from 1 to 4", "49.5 ha from 2 to 4"]) == []
  expect to_mend(["25 ha from 1 to 3", "26 ha from 1 to 4", "49 ha from 2 to 4"]) == [
    "3: Field 1's lines account for 51 ha, but 50 ha are on record.",
    "5: Field 2's lines account for 49 ha, but 50 ha are on record.",
  ]
  expect to_mend(["50.5001 ha from 1 to 3", "49.4999 ha from 2 to 3"]).size == 2
  expect to_mend(["50.0001 ha from 1 to 3"], tolerance: 0).size == 1
}

test "the rest is more than nothing, and only one line has it" {
  expect today(redrawn(["49.9999 ha from 1 to 3", "rest from 1 to 4"])) == "2=50 3=49.9999 4=0.0001"
  expect to_mend(["50 ha from 1 to 3", "rest from 1 to 4"])
    == ["4: Field 1 has no rest, since its other lines take 50 ha of the 50 ha on record."]
  expect to_mend(["60 ha from 1 to 3", "rest from 1 to 4"]) == [
    "3: Field 1's lines account for 60 ha, but 50 ha are on record.",
    "4: Field 1 has no rest, since its other lines take 60 ha of the 50 ha on record.",
  ]
  expect to_mend(["rest from 1 to 3", "rest from 1 to {each(3, 4)}"])
    == ["4: Only one of field 1's lines may say “rest”."]
}

test "a field that stands can't gain unless it gives" {
  expect to_mend(["rest from 1 to 2"]) == [
    "3: Field 2 already stands, and gives nothing. Correct the number, or add “redraw rest from 2 to 2”.",
  ]
  expect to_mend(["5 ha from outside to 2"]).size == 1
  expect today(redrawn(["rest from 1 to 2", "rest from 2 to 2"])) == "2=100"
}

test "a number after “from” is never a field that the same redrawing makes" {
  expect to_mend(["rest from 1 to 3", "rest from 3 to 4"])
    == ["4: No field is numbered 3 on 2020-02-01."]
}

test "all the mistakes are reported together, and a line is listed once" {
  expect to_mend(["5 ha from 9 to 3", "40 ha from 1 to 2", "5 ha from 9 to 4"]) == [
    "3: No field is numbered 9 on 2020-02-01.",
    "4: Field 1's lines account for 40 ha, but 50 ha are on record. Field 2 already stands, and gives nothing. Correct the number, or add “redraw rest from 2 to 2”.",
    "5: No field is numbered 9 on 2020-02-01.",
  ]
}

test "a redrawing that's refused changes nothing, and those before it stay" {
  lines = ["20 ha from 1 to 3", "rest from 1 to 4"]
  refused = block_with(
    redraws(lines) + ["2021-01-01 redraw rest from 2 to 5", "2021-01-01 redraw 1 ha from 3 to 5"]
  )
  expect refused.refused?.note.line == 5 and refused.land == redrawn(lines).land
}

// In History's order, and with few sizes, so that remainders often tie.
const places: [Str] = ["1", "2", "9", "10", "10A", "outside"]
type Place = Int where 0 <= it < 6
type Hectares = Int where 1 <= it <= 4
type Lines = List<(Place, Hectares)> where 1 <= it.size <= 8

test "a harvest goes just to its own field's places, by largest remainders" (
  own: Lines,
  others: Lines,
  kilos: u32,
) {
  whole = own.sum(line => line.1)
  land = block_with(
    on_one_day(["resurvey 1 at {whole} ha", "resurvey 2 at {others.sum(line => line.1)} ha"])
      + others.map(((to, ha)) => "2020-02-01 redraw {ha} ha from 2 to {places[to]}")
      + own.map(((to, ha)) => "2020-02-01 redraw {ha} ha from 1 to {places[to]}")
  ).land

  var due = Map<Int, Int>()
  for (to, ha) in own { due.get_or_insert(to, 0) += Int(kilos) * ha }
  odd = Int(kilos) - due.values().sum(it => it / whole)
  lucky = due.keys().sorted_by(to => (-(due[to] % whole), to))[..odd]
  expected = due.map((to, it) => (places[to], it / whole + if lucky.has(to) { 1 } else { 0 }))

  outcome = carrying.carry(land, 0, kilos)
  shares = outcome.shares.map((plot, share) => (land.plots[plot].number else "outside", share))
  expect shares.sorted() == expected.sorted() and outcome.is_estimate == (due.size > 1)
}
