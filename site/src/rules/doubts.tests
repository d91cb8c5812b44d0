import ./helpers { date, equal_fields, estate_from, harvests_from }

const notes = "2015-01-01 survey 12 at 100 ha\n2020-01-01 renumber 12 as 5"

const today = date("2025-01-01")

fn doubts_about(harvests: [Str]) -> List<Text> {
  estate = estate_from([notes])
  records = harvests_from(harvests)
  about_harvests(estate, records, seasons.convert(estate.land, records, 4), today, :point)
    .map(problem => "{problem.line}: {problem.message}")
}

fn explained(note: Str) -> Text? {
  estate = estate_from([notes, note])
  [problem] = explain(try estate.refused, estate.land, :comma) else panic("there's just one")
  problem.message
}

test "ordinary harvests raise no doubts" {
  expect doubts_about(["2015-01-01 12 8000", "2020-06-01 5 100", "2020-06-02 5 7000"]) == []
  expect doubts_about(["2016-06-01 12 0"]) == []
}

test "a harvest that's held back says when its number was in use" {
  expect doubts_about(["2021-06-01 12 10", "2014-06-01 12 1.5", "2021-06-01 99 2"]) == [
    "1: No field is numbered 12 on 2021-06-01 (it was given up on 2020-01-01), so 10 t are held back.",
    "2: No field is numbered 12 on 2014-06-01 (it's first used on 2015-01-01), so 1.5 t are held back.",
    "3: No field is numbered 99 on 2021-06-01, so 2 t are held back.",
  ]
}

test "repeats, unlikely yields and harvests on the day of a change are pointed out" {
  cuts = [
    "2016-06-01 12 4000",
    "2016-06-01 12 4000",
    "2017-06-01 12 8.125",
    "2018-06-01 12 8125000",
    "2020-01-01 5 8000",
  ]
  expect doubts_about(cuts) == [
    "2: This repeats line 1. Both are counted.",
    "3: That makes 0.1 t/ha for the season. Check the unit and the decimal mark.",
    "4: That makes 81,250.0 t/ha for the season. Check the unit and the decimal mark.",
    "5: Field 5 was redrawn that same day. This counts for the new one.",
  ]
}

test "a refusal gives the figures that disagree" {
  expect explained("2021-01-01 split 5 into 1 50 ha, 2 40.5 ha")
    == "The note accounts for 90,5 ha, but 100 ha are on record. Correct it, or put a “retire” or a “resurvey” before it."
  expect explained("2021-01-01 retire 101 ha from 5")
    == "Field 5 has only 100 ha, so 101 ha can't be taken from it."
  expect explained("2021-01-01 retire 12")
    == "No field is numbered 12 on 2021-01-01 (it was given up on 2020-01-01)."
}

// The notes begin on line 3, below the surveys of fields 1 and 2.
fn to_mend(lines: [Str]) -> List<Text> {
  estate = estate_from([equal_fields.join("\n"), lines.join("\n")])
  refused = estate.refused else return []
  explain(refused, estate.land, :point).map(it => "{it.line}: {it.message}")
}

test "a refusal names a number that's in use, or that's given twice" {
  expect to_mend(["2020-02-01 renumber 1 as 2"]) == [
    "3: Other ground is already numbered 2 on 2020-02-01. Renumber that first, or use “resurvey” if it's the same ground.",
  ]
  expect to_mend(["2020-02-01 merge 1, 01 into 3"]) == ["3: Field 1 is named twice."]
}

test "a field that's gone is told of in the same words, in a redrawing or any other note" {
  change = each("redraw rest from 2 to 3", "split 2 into 3 25 ha, 4 25 ha")
  expect to_mend(["2020-02-01 retire 2", "2021-02-01 {change}"])
    == ["4: No field is numbered 2 on 2021-02-01 (it was given up on 2020-02-01)."]
}

test "a harvest is questioned on the day that its number passes to newly surveyed ground" {
  estate = estate_from([notes, "2020-01-01 survey 12 at 90 ha"])
  records = harvests_from(["2020-01-01 12 8000"])
  by_season = seasons.convert(estate.land, records, 4)
  expect about_harvests(estate, records, by_season, today, :point).map(problem => problem.message)
    == ["Field 12 was redrawn that same day. This counts for the new one."]
}

fn doubts_about_notes(lines: [Str]) -> List<Problem> {
  estate = estate_from(lines)
  expect estate.refused is none
  about_notes(estate, today, :point)
}

test "each line of a redrawing that's still to come is questioned" {
  lines = ["2091-01-01 redraw 5 ha from 5 to 6", notes, "2091-01-01 redraw rest from 5 to 5"]
  message = "This date is still to come, but the note counts as done."
  expect doubts_about_notes(lines) == [Problem { line: 1, message }, Problem { line: 4, message }]
}

test "a field that's all new ground is as one that's surveyed, for a harvest on its first day" {
  lines = ["rest from 5 to 6", "100 ha from outside to 5", "100 ha from outside to 7"]
  estate = estate_from([notes, lines.map(it => "2021-01-01 redraw {it}").join("\n")])
  records = harvests_from(["2021-01-01 5 8000", "2021-01-01 6 8000", "2021-01-01 7 8000"])
  by_season = seasons.convert(estate.land, records, 4)
  expect about_harvests(estate, records, by_season, today, :point).map(it => it.line) == [1, 2]
}

// Which of one day's notes are questioned, counting from 1.
fn questioned_among(changes: [Str]) -> List<Int> {
  surveys = List.filled_by(3, at => "2019-01-01 survey {at + 1} at 50 ha")
  lines = changes.map(change => "2020-02-01 {change}") + surveys
  doubts_about_notes([lines.join("\n")]).map(problem => problem.line)
}

const merger = "merge 1, 2 into 1"
const halving = "split 1 into 1 50 ha, 2 50 ha"

test "dividing a field that was made or enlarged earlier that day is questioned" {
  expect questioned_among([merger, halving]) == [2]
  expect questioned_among([merger, "move 5 ha from 1 to 3"]) == [2]
  expect questioned_among(["move 50 ha from 2 to 1", halving]) == [2]
  expect questioned_among([
    "move 9 ha from 2 to 1",
    "move 5 ha from 1 to 3",
    "move 5 ha from 1 to 2",
  ]) == [2, 3]
}

test "a joined field is followed through the day's other notes, as far as its split" {
  expect questioned_among(["merge 1, 2 into 9", "renumber 9 as 1", halving]) == [3]
  between =
    each("resurvey 1 at 101 ha", "add 1 ha to 1", "retire 0.5 ha of 1", "redraw rest from 1 to 1")
  expect questioned_among([merger, between, halving]) == [3]
  expect questioned_among([merger, halving, "split 2 into 4 25 ha, 5 25 ha"]) == [2]
}

test "no other way of joining or dividing is questioned" {
  changes: List<Str> = each(
    ["move 5 ha from 1 to 2", "move 5 ha from 1 to 3"],
    ["move 5 ha from 1 to 3", "move 5 ha from 2 to 3"],
    ["split 1 into 1 25 ha, 4 25 ha", "merge 4, 2 into 2"],
    ["add 50 ha to 1", "retire 2", halving],
    ["redraw rest from 1 to 1", "redraw rest from 2 to 1", halving],
    [merger, "move 100 ha from 1 to 3"],
    [merger, "retire 5 ha from 1"],
    [merger, "redraw 50 ha from 1 to 1", "redraw rest from 1 to 2"],
    [merger, "renumber 1 as 3, 3 as 1", "move 5 ha from 1 to 3"],
  )
  expect questioned_among(changes) == []
}
