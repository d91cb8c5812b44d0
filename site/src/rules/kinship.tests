import ./helpers { estate_from }

// Plots 0 to 2 are surveyed, 3 and 4 are the pieces of plot 0, 5 is the merger, and 6 the new 1.
fn land() -> Succession {
  estate_from([
    "2015-01-01 survey 1 at 100 ha",
    "2015-01-01 survey 2 at 50 ha",
    "2015-01-01 survey 9 at 5 ha",
    "2020-01-01 split 1 into 3 60 ha, 4 40 ha",
    "2021-01-01 merge 4, 2 into 2",
    "2022-01-01 renumber 9 as 1",
  ]).land
}

test "relatives are found in both directions" {
  kinship = Kinship(land())
  expect kinship.ancestors(5) == [0, 1, 4, 5]
  expect kinship.descendants(0) == [0, 3, 4, 5]
  expect kinship.close_relatives(1) == [0, 1, 4, 5]
  expect kinship.family(3) == [0, 1, 3, 4, 5]
  expect kinship.main_line(5) == [1, 5]
}

test "a number that a merger keeps isn't counted as reused" {
  expect Kinship(land()).reused_numbers(land()) == ["1"]
}
