import test_tabs { css }
import ./helpers { open_small_estate, open_with, rows_of, status_of }

with test_tabs

test "every hectare is accounted for, note by note" {
  notes = [
    "2021-01-01 add 5 ha to 2",
    "2019-01-01 survey 1 at 100 ha",
    "2020-01-01 split 1 into 2 60 ha, 3 39.5 ha # road",
    "2022-01-01 retire 9 ha from 3",
    "2023-01-01 resurvey 2 at 66.3 ha",
  ]
  tab = open_with(notes, [], stage: "areas")
  expect tab.texts(css(".stats dd")) == ["105 ha", "−9 ha", "+0.8 ha", "96.8 ha"]
  expect rows_of(tab, ".areas") == [
    "2019-01-01 | 1 surveyed at 100 ha |  | +100 |  |  | 100",
    "2020-01-01 | 1 split into 2 and 3 (road) | 100 |  |  | −0.5 (0.5%) | 99.5",
    "2021-01-01 | 5 ha of new ground added to 2 | 60 | +5 |  |  | 65",
    "2022-01-01 | 9 ha of 3 retired | 39.5 |  | −9 |  | 30.5",
    "2023-01-01 | 2 resurveyed at 66.3 ha | 65 |  |  | +1.3 (2.0%) | 66.3",
  ]
  expect status_of(tab, "areas") == "2 survey differences"
}

test "areas that all agree are said to" {
  tab = open_small_estate("areas")
  expect status_of(tab, "areas") == "Every hectare agrees"
  expect tab.texts(css(".stats dd")) == ["190 ha", "−10 ha", "0 ha", "180 ha"]
}

test "areas that disagree are named, and the later stages wait" {
  notes = ["2019-01-01 survey 1 at 100 ha", "2020-01-01 split 1 into 2 60 ha, 3 30 ha"]
  tab = open_with(notes, ["2019-06-01 1 8000"], stage: "areas")
  expect tab.has_text(css(".alert"), "The note accounts for 90 ha, but 100 ha are on record.")
  expect status_of(tab, "history") == "Waiting for the notes"
}
