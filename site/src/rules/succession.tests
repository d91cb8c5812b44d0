import ./helpers { date }

// Field 12 becomes field 5 in 2020, and other ground is given the number 12 in 2022.
fn with_12_reused() -> Succession {
  var land = Succession()
  first = land.draw(100, date("2018-01-01"))
  land.give_number(first, "12")
  second = land.draw(100, date("2020-01-01"))
  land.hand_over(first, Ending {
    day: date("2020-01-01"),
    heirs: [Heir { plot: second, area: 100 }],
  })

  land.give_number(second, "5")
  third = land.draw(70, date("2022-01-01"))
  land.give_number(third, "12")
  land
}

test "a number means whatever ground had it that day" {
  land = with_12_reused()
  expect land.plot_on("12", date("2017-12-31")) is none
  expect land.plot_on("12", date("2018-01-01")) == 0
  expect land.plot_on("12", date("2019-12-31")) == 0
  expect land.plot_on("12", date("2020-01-01")) is none
  expect land.plot_on("5", date("2020-01-01")) == 1
  expect land.plot_on("12", date("9999-12-31")) == 2
  expect land.plots_numbered("12") == [0, 2]
}

test "a number that's in use can't be given out" {
  var land = with_12_reused()
  plot = land.draw(10, date("2023-01-01"))
  expect land.give_number(plot, "5") fails NumberInUse { number: "5" }
}
