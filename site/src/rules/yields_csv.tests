import csv
import ./harvests
import ./helpers { estate_from, harvests_from }

const survey = "2019-01-01 survey 1 at 10 ha"

// The file's lines, without any quotes.
fn lines_for(
  notes: [Str],
  cuts: [Str],
  first_month: Month = 4,
  mark: DecimalMark = :point,
  unreadable: [Problem] = [],
) -> List<Text> {
  estate = estate_from(notes)
  by_season = seasons.convert(estate.land, harvests_from(cuts), first_month)
  fields = history.of_fields(estate, by_season)
  text = write(by_season.keys().sorted(), fields, unreadable, first_month, mark)
  expect text.starts_with("\u{feff}")
  if mark == :comma {
    csv.rows(text, ';').map(cells => cells.join(";"))
  } else {
    csv.rows(text, ',').map(cells => cells.join(","))
  }
}

test "retired land and held-back harvests have no row, but their seasons have columns" {
  notes: [Str] = [survey, "2019-01-01 survey 2 at 5 ha", "2020-01-01 retire 2"]
  expect lines_for(notes, ["2022-06-01 9 70", "2021-06-01 1 800", "2019-06-01 2 300"]) == [
    "field,area_ha,2019/20,2021/22,2022/23,mean_t_per_ha",
    "1,10.0000,,80.00,,80.00",
  ]
}

test "an estate that's all retired has only headings" {
  expect lines_for([survey, "2020-01-01 retire 1"], ["2019-06-01 1 800"])
    == ["field,area_ha,2019/20,mean_t_per_ha"]
}

test "decimal commas go in the figures but not in a field's number, and thousands aren't grouped" {
  expect lines_for(["2019-01-01 survey 1.5 at 1000 ha"], ["2019-06-01 1.5 1234567"], mark: :comma)
    == ["field;area_ha;2019/20;mean_t_per_ha", "'1.5;1000,0000;1234,57;1234,57"]
}

test "seasons that are calendar years need no guard" {
  expect lines_for(["2010-01-01 survey 1 at 10 ha"], ["2011-06-01 1 800"], first_month: 1)
    == ["field,area_ha,2011,mean_t_per_ha", "1,10.0000,80.00,80.00"]
}

test "a figure that passed through a split is marked after the mean, and so is its mean" {
  notes: [Str] = [
    "2011-01-01 survey 1 at 10 ha",
    "2011-01-01 survey 3 at 5 ha",
    "2011-01-01 survey 4 at 5 ha",
    "2012-02-01 split 1 into 1 6 ha, 2 4 ha",
  ]
  expect lines_for(notes, ["2011-06-01 1 800", "2012-06-01 1 360", "2012-06-01 3 250"]) == [
    "field,area_ha,'2011/12,'2012/13,mean_t_per_ha,is_estimate_2011/12,is_estimate_2012/13,is_estimate_mean",
    "1,6.0000,80.00,60.00,70.00,yes,no,yes",
    "2,4.0000,80.00,,80.00,yes,,yes",
    "3,5.0000,,50.00,50.00,,no,no",
    "4,5.0000,,,,,,",
  ]
}

test "a harvest of nothing that passed through a split is marked too" {
  expect lines_for([survey, "2020-01-01 retire 4 ha from 1"], ["2019-06-01 1 0"])[1..]
    == ["1,6.0000,0.00,0.00,yes,yes"]
}

test "an unreadable line's row is as wide as the headings when they have marks" {
  lines = lines_for(
    [survey, "2020-01-01 retire 4 ha from 1"],
    ["2019-06-01 1 800"],
    unreadable: harvests.read("2019-06-01 1 lots", :point).problems,
  )
  expect lines[1..] == ["unreadable line 1,,,,,", "1,6.0000,80.00,80.00,yes,yes"]
}
