import test_tabs { css }
import ./helpers { open_small_estate, open_with, status_of }

with test_tabs

test "a reused number is answered by the date" {
  tab = open_small_estate("succession")
  expect status_of(tab, "succession") == "1 number reused"
  expect tab.texts(css(".holders button")) == ["2019-01-01 to 2020-02-01", "Since 2021-02-01"]
  expect tab.texts(css(".story > div")) == [
    "2019-01-01 12 surveyed at 100 ha",
    "2020-02-01 12 split into 5 and 6 (new road)",
    "Today ≈60% in field 7, ≈30% in field 5 and ≈10% retired",
  ]
  tab.type("On", "2020-02-01")
  expect tab.is_visible("No field is numbered 12 on 2020-02-01 (it was given up on 2020-02-01).")
  tab.type("On", "2021-02-01")
  expect tab.texts(css(".answer h2")) == ["Field 12 50 ha"]
  expect tab.texts(css(".story > div")) == ["2021-02-01 14 renumbered 12"]
}

test "the drawing has a band for each plot, and fades the ground that's unrelated" {
  tab = open_small_estate("succession")
  expect tab.texts(css(".day")) == ["2019-01-01", "2020-02-01", "2021-02-01", "2022-02-01"]
  expect tab.texts(css(".band:not(.faded) text:not(.last)"))
    == ["12 100 ha", "5 40 ha", "5 30 ha", "Retired 10 ha", "6 60 ha", "7 100 ha"]
  expect tab.texts(css(".band.faded text:not(.last)")) == ["7 40 ha", "14 50 ha", "12 50 ha"]
  expect tab.count(css(".ribbon")) == 7
}

test "clicking a band asks about it, until the question is changed" {
  tab = open_small_estate("succession")
  tab.click(css(".band text", text: "14 50 ha"))
  expect tab.value("Field") == "14" and tab.is_visible("100% in field 12")
  tab.click("Only related fields")
  expect tab.texts(css(".band text:not(.last)")) == ["14 50 ha", "12 50 ha"]
  tab.type("Field", "007")
  expect tab.texts(css(".answer h2")) == ["Field 7 40 ha"]
  tab.type("Field", "")
  expect tab.is_visible("Give a field's number and a date.")
  expect tab.is_visible("Find a field above to see the ones that it's related to.")
  tab.click("Only related fields")
  tab.click(css(".band text", text: "Retired 10 ha"))
  expect tab.texts(css(".story > div")) == ["2022-02-01 10 ha of 5 retired"]
}

test "the succession is drawn as far as a refused note, and says so" {
  notes = ["2019-01-01 survey 1 at 10 ha", "2020-01-01 retire 2", "2021-01-01 renumber 1 as 3"]
  tab = open_with(notes, [], stage: "succession")
  expect tab.texts(css(".band")) == ["1 10 ha"]
  expect tab.has_text(css(".alert"), "This is incomplete until the notes are mended. Line 2")
}

test "the history draws just the chosen field's ancestors" {
  tab = open_small_estate("history")
  expect tab.texts(css(".band text:not(.last)")) == ["12 100 ha", "6 60 ha", "7 100 ha", "7 40 ha"]
}

test "ground keeps its colour when its number changes" {
  tab = open_small_estate("succession")
  expect tab.texts(css(".band.ground-1 text:not(.last)")) == ["14 50 ha", "12 50 ha"]
}
