import ./helpers { after, date, today }

fn refusal(notes: Str, tolerance: Tolerance = 1) -> Mistake? {
  refused = try after(notes, tolerance: tolerance).refused
  [fault] = refused.faults else panic("only a redrawing has several")
  fault.mistake
}

test "each kind of note leaves the right fields" {
  expect today(after("2020-01-01 split 1 into 1 60 ha, 3 40 ha")) == "2=50 1=60 3=40"
  expect today(after("2020-01-01 merge 1, 2 into 2")) == "2=150"
  expect today(after("2020-01-01 merge 1, 2 into 2 at 149 ha")) == "2=149"
  expect today(after("2020-01-01 renumber 1 as 2, 2 as 1")) == "2=100 1=50"
  expect today(after("2020-01-01 move 10 ha from 1 to 2")) == "1=90 2=60"
  expect today(after("2020-01-01 move 100 ha from 1 to 2")) == "2=150"
  expect today(after("2020-01-01 add 5 ha to 1")) == "2=50 1=105"
  expect today(after("2020-01-01 retire 10 ha from 1")) == "2=50 1=90 retired=10"
  expect today(after("2020-01-01 retire 1")) == "2=50 retired=100"
  expect today(after("2020-01-01 resurvey 1 at 80 ha")) == "2=50 1=80"
}

test "notes are followed by date, and then in the order they were written" {
  estate =
    after("2021-01-01 renumber 3 as 4\n2021-01-01 renumber 4 as 5\n2020-01-01 renumber 1 as 3")
  expect today(estate) == "2=50 5=100"
  expect estate.land.plot_on("4", date("2021-01-01")) is none
  expect estate.origin_of(3).note.line == 3
}

test "a note that doesn't fit the ground is refused" {
  expect refusal("2014-12-31 retire 1") == some(:no_such_field("1"))
  expect refusal("2020-01-01 move 1 ha from 1 to 3") == some(:no_such_field("3"))
  expect refusal("2020-01-01 renumber 1 as 2") == some(:number_in_use("2"))
  expect refusal("2020-01-01 renumber 1 as 3, 2 as 3") == some(:number_in_use("3"))
  expect refusal("2020-01-01 survey 2 at 50 ha") == some(:number_in_use("2"))
  expect refusal("2020-01-01 merge 1, 1 into 3") == some(:named_twice("1"))
  expect refusal("2020-01-01 move 1 ha from 1 to 1") == some(:named_twice("1"))
  expect refusal("2020-01-01 split 2 into 3 25 ha, 3 25 ha") == some(:named_twice("3"))
  expect refusal("2020-01-01 retire 50.0001 ha from 2") == some(:too_small("2", 500_000, 500_001))
}

test "areas may differ by the tolerance, and by no more" {
  expect refusal("2020-01-01 split 1 into 3 60 ha, 4 39 ha") is none
  expect refusal("2020-01-01 split 1 into 3 60 ha, 4 38.9999 ha")
    == some(:areas_disagree(1_000_000, 989_999))
  expect refusal("2020-01-01 split 1 into 3 60 ha, 4 39 ha", tolerance: 0) is not none
  expect refusal("2020-01-01 merge 1, 2 into 3 at 152 ha")
    == some(:areas_disagree(1_500_000, 1_520_000))
}

test "a refused note changes nothing, and no later note is followed" {
  estate = after("2020-01-01 split 1 into 3 60 ha, 2 40 ha\n2021-01-01 retire 2")
  expect estate.land == after("").land and today(after("")) == "1=100 2=50"
  expect estate.refused?.note.line == 3
  expect estate.steps.size == 2
}

test "each step accounts for its hectares" {
  steps = after("2020-01-01 split 1 into 3 60 ha, 4 39.5 ha\n2021-01-01 retire 2 ha of 2").steps
  expect steps.map(
    it => (it.area_before, it.new_ground(), it.retired, it.difference, it.area_after())
  )
    == [
      (0, 1_000_000, 0, 0, 1_000_000),
      (0, 500_000, 0, 0, 500_000),
      (1_000_000, 0, 0, -5_000, 995_000),
      (500_000, 0, 20_000, 0, 480_000),
    ]
}

test "each plot knows how much of it is new ground" {
  estate = after("2020-01-01 add 5 ha to 1\n2021-01-01 split 1 into 3 60 ha, 4 45 ha")
  expect List.filled_by(5, plot => estate.new_ground_in(plot)) == [1_000_000, 500_000, 50_000, 0, 0]
}
