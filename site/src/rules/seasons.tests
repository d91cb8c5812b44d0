import ./helpers { date, estate_from, harvests_from }

test "a season runs for twelve months from its first" {
  expect season_of(date("2021-03-31"), 4) == 2020
  expect season_of(date("2021-04-01"), 4) == 2021
  expect season_of(date("2021-01-01"), 1) == 2021
  expect label(1999, 4) == "1999/00"
  expect label(2021, 1) == "2021"
}

fn land_with_12_reused() -> Succession {
  estate_from([
    "2015-01-01 survey 12 at 100 ha",
    "2015-01-01 survey 14 at 50 ha",
    "2020-02-01 retire 10 ha from 12",
    "2020-02-01 renumber 12 as 5",
    "2020-08-01 renumber 14 as 12",
  ]).land
}

test "a reused number is read by the record's date, even within one season" {
  land = land_with_12_reused()
  cuts = harvests_from(["2020-01-31 12 1000", "2020-07-31 12 7", "2020-08-01 12 400"])
  season = convert(land, cuts, 1)[2020]
  expect season.portions.map(it => (land.plots[it.plot].number else "retired", it.kilos))
    == [("retired", 100_000), ("5", 900_000), ("12", 400_000)]
  expect season.held_back.map(harvest => harvest.line) == [2]
  expect season.balance(land) == Balance {
    on_fields: Weight { measured: 400_000, apportioned: 900_000, is_estimate: true },
    retired: Weight { measured: 0, apportioned: 100_000, is_estimate: true },
    held_back: 7_000,
  }
}

test "nothing, when it's been through a split, is still an estimate" {
  season = convert(land_with_12_reused(), harvests_from(["2019-06-01 12 0"]), 4)[2019]
  expect weigh(season.portions) == Weight { measured: 0, apportioned: 0, is_estimate: true }
}

test "with no fields, every harvest is held back" {
  season = convert(Succession(), harvests_from(["2019-06-01 12 3"]), 4)[2019]
  expect season.balance(Succession()).held_back == 3_000
}
