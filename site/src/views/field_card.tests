import test_tabs { css }
import ./helpers { go_to, open_small_estate, open_with }

with test_tabs

test "a field shows how much was measured, and how much was apportioned" {
  tab = open_small_estate("history")
  expect tab.texts(css(".card-of-field h2")) == ["Field 7 100 ha since 2021-02-01"]
  expect tab.texts(css(".totals dd")) == ["16,900.5 t 78%", "≈4,800 t 22%"]
  expect tab.texts(css(".pile")) == ["≈8,400", "4,200", "9,101"]
  tab.click(css("button.field", text: "12"))
  expect tab.texts(css(".totals dd")) == ["8,000 t 100%", "0 t 0%"]
}

test "each bar is drawn from its own season's kilograms" {
  tab = open_small_estate("history")
  full = tab.bounding_box(css(".column:nth-child(3) .measured")).height
  measured = tab.bounding_box(css(".column:first-child .measured")).height
  apportioned = tab.bounding_box(css(".column:first-child .apportioned")).height
  expect (measured / full - 3600.0 / 9100.5).abs() < 0.01
  expect (apportioned / full - 4800.0 / 9100.5).abs() < 0.01
}

test "a figure is traced to its records" {
  tab = open_small_estate("history")
  expect tab.texts(css(".sources li"))
    == ["Field 12 on 2019-06-01 60% of 8,000 t ≈4,800 t", "Field 7 on 2020-03-31 all of it 3,600 t"]
  tab.click("2020/21: 4,200 t measured")
  expect tab.is_visible("Only 60% of the ground has a record, so the yield is for that part.")
  tab.click(css("button.figure", text: "90.0"))
  expect tab.texts(css(".sources h3")) == ["Where 2021/22 comes from"]
  expect tab.texts(css(".sources li")) == ["Field 12 on 2021-06-01 all of it 4,500 t"]
  tab.click("2020/21: no record")
  expect tab.is_visible("None of this ground has a record in that season.")
}

test "the card moves on when the chosen field and season are edited away" {
  tab = open_small_estate("history")
  tab.click(css("button.figure", text: "90.0"))
  go_to(tab, "records")
  tab.type("Field notes", "2010-01-01 survey 1 at 10 ha\n2010-01-01 survey 2 at 10 ha")
  tab.type("Harvests", "2010-06-01 2 0")
  go_to(tab, "history")
  expect tab.texts(css(".sources li")) == ["Field 2 on 2010-06-01 all of it 0 t"]
  tab.click(css("button.field", text: "1"))
  expect tab.is_visible("No harvest has been recorded on this ground.")
}

test "a little that's apportioned isn't rounded away" {
  notes = ["2019-01-01 survey 1 at 10 ha", "2020-01-01 retire 5 ha from 1"]
  tab = open_with(notes, ["2019-06-01 1 2", "2020-06-01 1 400"], stage: "history")
  expect tab.texts(css(".totals dd")) == ["400 t >99%", "≈1 t <1%"]
}
