test "the same figure is read by the mark that was chosen" {
  expect read_amount("3.850", :tonnes, :point) == 3_850
  expect read_amount("3.850", :tonnes, :comma) == 3_850_000
  expect read_amount("1.234,567", :tonnes, :comma) == 1_234_567
  expect read_amount("48.5", :hectares, :point) == 485_000
  expect read_amount("1200", :kilograms, :point) == 1_200
  expect read_amount("1200.00", :kilograms, :point) == 1_200
  expect read_amount("0", :tonnes, :point) == 0
}

test "a figure that's malformed, too fine or too large is refused" {
  text = each(
    "",
    "-1",
    "+1",
    "1e3",
    "48,5",
    "0,500",
    "1234,567",
    "1.",
    ".5",
    "1.2.3",
    "1.0005",
    "1000000001",
    "99999999999999999999999",
  )
  expect read_amount(text, :tonnes, :point) is none
}

test "an amount reads back as it was written" (amount: u32, unit: Unit, mark: DecimalMark) {
  expect read_amount(write_amount(amount, unit, mark), unit, mark) == Int(amount)
}

test "amounts are written with the estate's marks" {
  expect write_amount(1_234_500, :tonnes, :comma) == "1.234,5"
  expect write_amount(1_200_000, :tonnes, :point) == "1,200"
  expect write_amount(-1_200, :hectares, :point) == "-0.12"
}

test "dates have the day first, or else the year" {
  expect read_date("03/04/2021") == Date.of(2021, 4, 3)
  expect read_date("3/4/2021") == Date.of(2021, 4, 3)
  expect read_date("2021-04-03") == Date.of(2021, 4, 3)
}

test "a date that doesn't exist, or might be another, is refused" {
  text = each("29/02/2021", "04/13/2021", "03/04/21", "2021/04/03", "2021", "")
  expect read_date(text) is none
}
