import test_tabs { css, open_tab }
import ./views/helpers { go_to, open_with, rows_of, status_of }

with test_tabs

const survey = "2019-01-01 survey 1 at 10 ha"

test "an agronomist clears the example, enters an estate and reads its history" {
  tab = open_tab("/")
  expect tab.is_visible("This is an example estate.")
  tab.click("Enter your own")
  expect tab.value("Field notes") == "" and tab.value("Harvests") == ""
  tab.paste("Field notes", "{survey}\n2020-01-01 split 1 into 1 7.5 ha, 2 2.5 ha")
  tab.paste("Harvests", "Date\tField\tTonnes\n01/06/2019\t1\t800\n01/06/2020\t1\t450")
  go_to(tab, "history")
  expect rows_of(tab, ".history")
    == ["1 | 7.5 | ≈80.0 | 60.0 | ≈70.0", "2 | 2.5 | ≈80.0 | – | ≈80.0"]
}

test "one's own records are only discarded after a question" {
  tab = open_with([survey], [])
  tab.click("Show the example")
  tab.click("Cancel")
  tab.click("Clear")
  tab.press("escape")
  expect tab.value("Field notes") == survey
  tab.click("Show the example")
  tab.click("Discard")
  expect tab.value("Field notes").starts_with("# Fazenda")
  expect status_of(tab, "history") == "9 fields today"
}

test "files are opened one below another, in UTF-8 or Latin-1" {
  tab = open_with([survey], [])
  tab.add_file("2019.csv", "text/csv", concat(["data;talh", [0xe3], "o;kg\r\n01/06/2019;1;800000"]))
  tab.add_file("2020.csv", "text/csv", "\u{feff}talhão;data;t\n1;01/06/2020;700".bytes)
  tab.drop_files("Harvests", ["2019.csv", "2020.csv"])
  go_to(tab, "history")
  expect rows_of(tab, ".history") == ["1 | 10 | 80.0 | 70.0 | 75.0"]
}

test "a file replaces a box only if it's text, and after a question" {
  tab = open_with([survey], [])
  tab.add_file("book.xlsx", "application/zip", [0x50, 0x4b, 0, 0])
  tab.add_file("notes.txt", "text/plain", "2019-01-01 survey 2 at 5 ha".bytes)
  tab.drop_files("Field notes", ["book.xlsx"])
  expect tab.is_visible("book.xlsx isn't plain text. Save it as CSV first.")
  tab.drop_files("Field notes", ["notes.txt"])
  tab.click("Cancel")
  expect tab.value("Field notes") == survey
  tab.type(css(".editor:first-child input[type=file]"), "notes.txt")
  tab.click("Replace")
  tab.click("Save Field notes")
  expect tab.downloads().map(file => (file.name, file.body.utf8_lossy()))
    == [("notes.txt", "2019-01-01 survey 2 at 5 ha")]
}

test "the figures follow the records even when the browser can't save them" {
  tab = open_with([survey], [])
  tab.set_storage_full(true)
  tab.paste("Harvests", "2019-06-01 1 800")
  tab.type("Seasons start in", "January")
  go_to(tab, "history")
  expect rows_of(tab, ".history") == ["1 | 10 | 80.0 | 80.0"]
}

test "no stage is wider than a phone" {
  tab = open_tab("/")
  tab.resize(390, 800)
  for stage in stages.Stage.all {
    go_to(tab, stage.name)
    expect not tab.overflows_horizontally(css("html"))
  }
}

test "clicking and typing at random doesn't break the page" {
  set_time_limit(120s)
  open_tab("/").run_random_steps(80)
}
