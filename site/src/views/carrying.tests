import test_tabs { css }
import ./helpers { open_small_estate, open_with, rows_of, status_of }

with test_tabs

test "each season balances to the kilogram, with its retired land" {
  tab = open_small_estate("carrying")
  expect rows_of(tab, ".balances") == [
    "2019/20 |  | 15,100.000 | 7,100.000 | ≈7,200.000 | ≈800.000 | 0.000 | 0 kg",
    "2020/21 |  | 4,200.000 | 4,200.000 | 0.000 | 0.000 | 0.000 | 0 kg",
    "2021/22 |  | 13,600.500 | 13,600.500 | ≈0.000 | ≈0.000 | 0.000 | 0 kg",
  ]
  expect status_of(tab, "carrying") == "3 seasons balance"
  whole = tab.bounding_box(css(".balances tbody tr:first-child .mix")).width
  retired = tab.bounding_box(css(".balances tbody tr:first-child .retired")).width
  expect (retired / whole - 800.0 / 15_100.0).abs() < 0.005
}

test "each harvest shows where it went" {
  rows = rows_of(open_small_estate("carrying"), ".journeys")
  expect rows.size == 7
  expect rows[0]
    == "2019-06-01 | 12 | 8,000.000 | Apportioned | 7 ≈4,800 t 5 ≈2,400 t Retired ≈800 t"
  expect rows[1] == "2019-07-01 | 14 | 3,500.000 | Whole | 12 3,500 t"
  expect rows[4] == "2021-06-01 | 12 | 4,500.000 | Whole | 12 4,500 t"
}

test "a harvest on no known field is held back, and still counted" {
  notes = ["2019-01-01 survey 1 at 10 ha", "2019-08-01 retire 1"]
  tab = open_with(notes, ["2019-06-01 1 800.001", "2019-09-01 1 30"], stage: "carrying")
  expect rows_of(tab, ".balances")
    == ["2019/20 |  | 830.001 | 0.000 | 0.000 | 800.001 | 30.000 | 0 kg"]
  expect rows_of(tab, ".journeys")[1]
    == "2019-09-01 | 1 | 30.000 | Held back | No field had that number"
  expect status_of(tab, "carrying") == "1 harvest held back"
  tab.click("Open the records")
  expect tab.texts(css(".problems li")) == [
    "Line 2 No field is numbered 1 on 2019-09-01 (it was given up on 2019-08-01), so 30 t are held back.",
  ]
}
