import ./helpers { after, carried }

test "a harvest stays measured for as long as its ground stays in one piece" {
  expect carried(1_000, after("")) == "1=1000"
  expect carried(1_000, after("2020-01-01 renumber 1 as 9\n2021-01-01 merge 9, 2 into 2"))
    == "2=1000"
  expect carried(1_000, after("2020-01-01 move 10 ha from 2 to 1")) == "1=1000"
  expect carried(1_000, after("2020-01-01 retire 1")) == "retired=1000"
}

test "a split shares a harvest by area" {
  expect carried(1_000, after("2020-01-01 split 1 into 3 60 ha, 4 40 ha")) == "≈ 3=600 4=400"
  expect carried(1_000, after("2020-01-01 move 10 ha from 1 to 2")) == "≈ 1=900 2=100"
  expect carried(1_000, after("2020-01-01 retire 25 ha from 1")) == "≈ 1=750 retired=250"
}

test "pieces that fall a little short of their field still share all of its harvest" {
  expect carried(995, after("2020-01-01 split 1 into 3 60 ha, 4 39.5 ha")) == "≈ 3=600 4=395"
}

test "an odd kilogram goes to one heir" {
  expect carried(100, after("2020-01-01 split 1 into 3 33.3 ha, 4 33.4 ha, 5 33.3 ha"))
    == "≈ 3=33 4=34 5=33"
  expect carried(1, after("2020-01-01 split 1 into 3 50 ha, 4 50 ha")) == "≈ 3=1 4=0"
}

test "a harvest that was split stays an estimate when its pieces are merged again" {
  notes = "2020-01-01 split 1 into 3 60 ha, 4 40 ha\n2021-01-01 merge 3, 4 into 1"
  expect carried(1_000, after(notes)) == "≈ 1=1000"
}

test "a boundary that moves back and forth doesn't multiply the work" {
  notes = "2020-01-01 move 9 ha from 1 to 2\n2020-01-01 move 9 ha from 2 to 1\n".repeat(100)
  expect carried(999_999_999_999, after(notes)).starts_with("≈ 1=66666666666")
}
