// Opens files in the two boxes, and saves them.
import test_tabs { BrowserTab, css }
import ./helpers { Download, download_by, go_to, open_with, rows_of, status_of }

with test_tabs

const survey = "2019-01-01 survey 1 at 50 ha"

const files: [(Str, Str)] = [
  ("a.csv", "date;field;kg\n2019-06-01;1;2000000"),
  ("b.csv", "2019-08-01;1;2000"),
  ("c.csv", "field;kg;date;trips\n1;1000000;2019-07-01;30"),
  ("d.csv", "date;field;t/ha\n2019-06-01;1;85"),
]

fn open_files(names: [Str]) -> BrowserTab {
  tab = open_with([survey], [])
  for (name, text) in files { tab.add_file(name, "text/csv", text.bytes) }
  tab.drop_files("Harvests", names)
  tab
}

// Field 1's weight and its yield.
fn figures_in(tab: BrowserTab) -> (Text, Text) {
  go_to(tab, "history")
  (tab.texts(css(".totals dd"))[0], rows_of(tab, ".history")[0])
}

test "files are opened one below another, in UTF-8 or Latin-1" {
  tab = open_with(["2019-01-01 survey 1 at 10 ha"], [])
  tab.add_file("2019.csv", "text/csv", concat(["data;talh", [0xe3], "o;kg\r\n01/06/2019;1;800000"]))
  tab.add_file("2020.csv", "text/csv", "\u{feff}talhão;data;t\n1;01/06/2020;700".bytes)
  tab.drop_files("Harvests", ["2019.csv", "2020.csv"])
  go_to(tab, "history")
  expect rows_of(tab, ".history") == ["1 | 10 | 80.0 | 70.0 | 75.0"]
}

test "a file replaces a box only if it's text, and after a question" {
  tab = open_with([survey], [])
  tab.add_file("book.xlsx", "application/zip", [0x50, 0x4b, 0, 0])
  tab.add_file("notes.txt", "text/plain", "2019-01-01 survey 2 at 5 ha".bytes)
  tab.drop_files("Field notes", ["book.xlsx"])
  expect tab.is_visible("book.xlsx isn't plain text. Save it as CSV first.")
  tab.drop_files("Field notes", ["notes.txt"])
  tab.click("Cancel")
  expect tab.value("Field notes") == survey
  tab.type(css(".editor:first-child input[type=file]"), "notes.txt")
  tab.click("Replace")
  expect download_by(tab, "Save Field notes")
    == Download { name: "notes.txt", text: "2019-01-01 survey 2 at 5 ha" }
}

test "a file that's too large to keep is refused" {
  set_time_limit(120s)
  tab = open_with([survey], [])
  tab.add_file("all.csv", "text/csv", "#".repeat(2_000_001).bytes)
  tab.drop_files("Harvests", ["all.csv"])
  expect tab.is_visible("That's more than 2 MB.") and tab.value("Harvests") == ""
}

test "a file with no headings is in tonnes, whatever is opened with it" {
  set_time_limit(120s)
  tab = open_files(each(["a.csv", "b.csv"], ["b.csv", "a.csv"]))
  expected = (Text("4,000 t 100%"), Text("1 | 50 | 80.0 | 80.0"))
  expect figures_in(tab) == expected and status_of(tab, "records") == "1 note, 2 harvests"
  tab.reload()
  expect figures_in(tab) == expected and status_of(tab, "records") == "1 note, 2 harvests"

  go_to(tab, "records")
  tab.add_file("saved.txt", "text/plain", download_by(tab, "Save Harvests").text.bytes)
  tab.type("Harvests", "# nothing")
  tab.drop_files("Harvests", ["saved.txt"])
  tab.click("Replace")
  expect figures_in(tab) == expected and status_of(tab, "records") == "1 note, 2 harvests"
}

test "a file doesn't take the columns of the one before it" {
  tab = open_files(["c.csv", "b.csv"])
  expect tab.value("Harvests").lines() == [
    "field;kg;date;trips",
    "1;1000000;2019-07-01;30",
    "date;field;tonnes # The next file starts here.",
    "2019-08-01;1;2000",
  ]
  expect status_of(tab, "records") == "1 note, 2 harvests"
  expect figures_in(tab) == ("3,000 t 100%", "1 | 50 | 60.0 | 60.0")
}

test "headings that can't be read stop only their own file" {
  tab = open_files(["d.csv", "b.csv"])
  expect tab.texts(css(".problems button")) == ["Line 1", "Line 2"]
  expect figures_in(tab) == ("2,000 t 100%", "1 | 50 | 40.0 | 40.0")
}

test "pasted rows are read by the nearest heading above them" {
  tab = open_with([survey], [])
  tab.paste("Harvests", "{files[0].1}\n{files[1].1}")
  expect figures_in(tab) == ("2,002 t 100%", "1 | 50 | 40.0 | 40.0")
}

test "files of notes are opened with nothing between them" {
  tab = open_with([], [])
  tab.add_file("first.txt", "text/plain", survey.bytes)
  tab.add_file("second.txt", "text/plain", "2020-01-01 retire 1".bytes)
  tab.drop_files("Field notes", ["first.txt", "second.txt"])
  expect tab.value("Field notes") == "{survey}\n2020-01-01 retire 1"
}

test "a file with two byte order marks reads the same in either place" {
  tab = open_with([survey], [])
  tab.add_file("marked.csv", "text/csv", "\u{feff}\u{feff}2019-06-01 1 2000".bytes)
  tab.add_file("plain.csv", "text/csv", "2019-08-01;1;2000".bytes)
  tab.drop_files("Harvests", each(["marked.csv", "plain.csv"], ["plain.csv", "marked.csv"]))
  expect status_of(tab, "records") == "1 note, 2 harvests"
}
