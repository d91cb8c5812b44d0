import csv
import ./helpers { estate_from, harvests_from }

fn lines_with(mark: DecimalMark) -> List<Text> {
  estate = estate_from([
    "2019-01-01 survey 1.5 at 100 ha",
    "2020-01-01 retire 25 ha from 1.5",
    "2021-01-01 add 5 ha to 1.5",
  ])
  cuts = harvests_from(["2021-06-01 1.5 4000", "2019-06-01 1.5 8000.004", "2019-06-01 9 7"])
  by_season = seasons.convert(estate.land, cuts, 4)
  text = write(estate.land, by_season, history.of_fields(estate, by_season), [], 4, mark)
  text.lines()[1..].map(line => Text(line))
}

test "the full CSV has every kilogram, and says which figures are estimates" {
  expect lines_with(:point).map(line => csv.rows(line, ',')[0].join(",")) == [
    "2019/20,'1.5,6000.003,0.000,6000.003,yes,80.0000,75.0000,80.00",
    "2019/20,retired land,2000.001,0.000,2000.001,yes,,,",
    "2019/20,held back,7.000,7.000,0.000,no,,,",
    "2021/22,'1.5,4000.000,4000.000,0.000,no,80.0000,80.0000,50.00",
  ]
}

test "decimal commas go in the figures, but not in a field's number" {
  expect csv.rows(lines_with(:comma)[0], ';')[0]
    == ["2019/20", "'1.5", "6000,003", "0,000", "6000,003", "yes", "80,0000", "75,0000", "80,00"]
}

test "a number or a season that a spreadsheet would alter is marked as text" {
  (number, cell) = each(("3-07", "'3-07"), ("1.10", "'1.10"), ("1E5", "'1E5"), ("12A", "12A"))
  (year, season) = each((2011, "'2011/12"), (2012, "2012/13"))
  estate = estate_from(["2010-01-01 survey {number} at 10 ha"])
  by_season = seasons.convert(estate.land, harvests_from(["{year}-06-01 {number} 800"]), 4)
  text = write(estate.land, by_season, history.of_fields(estate, by_season), [], 4, :point)
  expect csv.rows(text, ',')[1][..2] == [season, cell]
}
