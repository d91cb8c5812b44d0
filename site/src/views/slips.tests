// Slips that would give a believable wrong figure, and what the page says of each.
import test_tabs { BrowserTab, css }
import ../rules/helpers as rule_helpers { equal_fields }
import ./helpers { go_to, history_in, open_two_fields, open_with }

with test_tabs

fn lines_to_mend(tab: BrowserTab) -> List<Text> { tab.texts(css(".problems.danger button")) }

fn counts_no_harvest(tab: BrowserTab) -> Bool {
  tab.texts(css(".editor h2"))[1] == "Harvests 0 records"
}

// Each field's number, its area, and its yield in the only season. It goes back to Records.
fn only_season_in(tab: BrowserTab) -> List<Text> {
  rows = history_in(tab).map(row => row.split_text(" | ")[..3].join(" | "))
  go_to(tab, "records")
  rows
}

const small_field = "2019-01-01 survey 12 at 10 ha"

const mills_report: List<Str> = [
  "Data\tTalhão\tPeso (t)\tATR\tVariedade",
  "01/06/2019\t12\t420\t138.5\tCTC 4",
  "02/06/2019\t12\t380\t141.5\tCTC 4",
]

test "a mill's report is read with tabs between its cells, and reported with spaces" {
  tab = open_with([small_field], [mills_report.join("\n").replace("\t", " ")])
  expect lines_to_mend(tab) == ["Line 1", "Line 2", "Line 3"] and counts_no_harvest(tab)
  expect tab.texts(css(".problems li")).all(it => it.contains("tabs or semicolons"))
  tab.type("Harvests", mills_report.join("\n"))
  expect tab.count(css(".problems")) == 0 and only_season_in(tab) == ["12 | 10 | 80.0"]
}

test "between spaces, three cells are read and four are reported" {
  tab = open_with([small_field], [each("", "date field tonnes"), "2019-06-01 12 800"])
  expect tab.count(css(".problems")) == 0 and only_season_in(tab) == ["12 | 10 | 80.0"]
  tab.type("Harvests", "date field tonnes note\n2019-06-02 12 1 050")
  expect lines_to_mend(tab) == ["Line 1", "Line 2"] and counts_no_harvest(tab)
}

test "a row that's a cell short is in no figure, until it has a blank one" {
  separator = each(";", "\t", ",")
  above = "date;field;loads;tonnes;atr\n2019-06-01;1;100;2000;140"
  tab = open_two_fields(harvests: ["{above}\n2019-06-02;1;2100;140".replace(";", separator)])
  expect lines_to_mend(tab) == ["Line 3"] and only_season_in(tab)[0] == "1 | 50 | 40.0"
  tab.type("Harvests", "{above}\n2019-06-02;1;;2100;140".replace(";", separator))
  expect tab.count(css(".problems")) == 0 and only_season_in(tab)[0] == "1 | 50 | 82.0"
}

test "a row with a cell too many is reported, until that cell is quoted" {
  heading = "date;field;driver;loads;tonnes;notes"
  tab = open_two_fields(harvests: [heading, "2019-06-02;1;Ana; Rui;105;2100;"])
  expect lines_to_mend(tab) == ["Line 2"] and counts_no_harvest(tab)
  tab.type("Harvests", "{heading}\n2019-06-02;1;\"Ana; Rui\";105;2100;")
  expect tab.count(css(".problems")) == 0 and only_season_in(tab)[0] == "1 | 50 | 42.0"
}

test "a sheet that starts with the date, the field and the weight may have short rows" {
  rows = ["date;field;tonnes;notes", "2019-06-01;1;2000", "2019-06-02;1;2100;wet"]
  tab = open_two_fields(harvests: [rows.join("\n")])
  expect tab.count(css(".problems")) == 0 and only_season_in(tab)[0] == "1 | 50 | 82.0"
}

const may_swap = "2020-05-01 renumber 1 as 2, 2 as 1"

fn sheet_with(date_title: Str, day: Str) -> Text {
  "{date_title};Field;Tonnes\n{day};1;6000\n{day};2;3000"
}

test "a heading that has the month first is reported, and so are its rows" {
  title = each("Date (mm/dd/yyyy)", "Data (mm/dd/aaaa)")
  tab = open_two_fields(notes: [may_swap], harvests: [sheet_with(title, "06/04/2020")])
  expect lines_to_mend(tab) == ["Line 1", "Line 2", "Line 3"] and counts_no_harvest(tab)
  expect tab.texts(css(".problems li"))[0]
    == "Line 1 The page only reads dates as day, month, year (31/08/2021) or year, month, day (2021-08-31). Rewrite those under “{title}”, and then their title."
}

test "a heading that has the day or the year first is read" {
  (title, day) = each(("Date (dd/mm/yyyy)", "04/06/2020"), ("Date (yyyy-mm-dd)", "2020-06-04"))
  tab = open_two_fields(notes: [may_swap], harvests: [sheet_with(title, day)])
  expect tab.count(css(".problems")) == 0
  expect history_in(tab) == ["1 | 50 | 120.0 | 120.0", "2 | 50 | 60.0 | 60.0"]
  expect tab.texts(css(".history thead th"))[2] == "2020/21"
}

const swap = "2020-02-01 renumber 1 as 2, 2 as 1"
const repeat_warning: List<Text> = ["Line 4 This repeats line 3. Both are counted."]

fn warnings_in(tab: BrowserTab) -> List<Text> {
  expect lines_to_mend(tab) == []
  tab.texts(css(".problems.warning li"))
}

fn type_after_surveys(tab: BrowserTab, notes: [Text]) {
  tab.type("Field notes", (equal_fields + notes).join("\n"))
}

test "a note that's entered twice gets a warning, and both still count" {
  tab = open_two_fields(notes: [swap, swap])
  expect warnings_in(tab) == repeat_warning
  expect only_season_in(tab) == ["1 | 50 | 120.0", "2 | 50 | 60.0"]
  type_after_surveys(tab, [swap])
  expect warnings_in(tab) == [] and only_season_in(tab) == ["1 | 50 | 60.0", "2 | 50 | 120.0"]
}

test "a repeat may be in the other language, but not of another area or day" {
  move = "2020-02-01 move 5 ha from 1 to 2"
  tab = open_two_fields(notes: [move, "01/02/2020 passar 5 ha do 1 para 2 # cerca"])
  expect warnings_in(tab) == repeat_warning
  expect only_season_in(tab) == ["1 | 40 | ≈120.0", "2 | 60 | ≈70.0"]
  type_after_surveys(tab, [move, "01/02/2020 passar 6 ha do 1 para 2 # cerca"])
  expect warnings_in(tab) == []
  type_after_surveys(tab, [move, "02/02/2020 passar 5 ha do 1 para 2 # cerca"])
  expect warnings_in(tab) == []
}

test "only the repeated line of a redrawing gets a warning" {
  piece = "2020-02-01 redraw 10 ha from 1 to 7"
  tab = open_two_fields(notes: [piece, piece, "2020-02-01 redraw rest from 1 to 1"])
  expect warnings_in(tab) == repeat_warning
  expect only_season_in(tab) == ["1 | 30 | ≈120.0", "2 | 50 | 60.0", "7 | 20 | ≈120.0"]
}

test "a repeat that's refused has only its mistake" {
  tab = open_two_fields(notes: List.filled(2, Text("2020-02-01 retire 1")), harvests: [])
  expect lines_to_mend(tab) == ["Line 4"] and tab.count(css(".problems.warning")) == 0
}

test "an area that starts with a comma is refused, with either decimal mark" {
  tab = open_with([], [])
  tab.type("Figures look like", each("1,234.5", "1.234,5"))
  for note in ["retirar ,25 ha do 1", "passar ,5 ha do 1 para 2", "acrescentar ,75 ha ao 2"] {
    type_after_surveys(tab, ["2020-01-01 {note}"])
    expect lines_to_mend(tab) == ["Line 3"]
  }
}

test "a comma inside an area, or between the items of a list, is read" {
  tab = open_two_fields(notes: ["2020-01-01 retirar 0,25 ha do 1"])
  tab.type("Figures look like", "1.234,5")
  expect only_season_in(tab) == ["1 | 49,75 | ≈120,0", "2 | 50 | 60,0"]
  type_after_surveys(tab, ["2020-01-01 split 1 into 3 20 ha,4 30 ha"])
  expect only_season_in(tab) == ["2 | 50 | 60,0", "3 | 20 | ≈120,0", "4 | 30 | ≈120,0"]
}

test "a field's number or a weight that runs into a # is reported" {
  (heading, row, cell) =
    each(("data;t;talhão", "01/06/2019;4000;1#2", "1"), ("", "01/06/2019;1;40#00", "40"))
  tab = open_two_fields(harvests: [heading, row])
  expect counts_no_harvest(tab)
  expect tab.texts(css(".problems li")) == [
    "Line 2 A # starts a remark, so it may have cut “{cell}” short. Take it out, or put a space before it if a remark follows.",
  ]
}

test "any other # in a harvest still starts a remark" {
  tab = open_two_fields(harvests: ["01/06/2019;1;4000 # wet", "#2019-06-01;1;4000"])
  expect tab.count(css(".problems")) == 0 and only_season_in(tab)[0] == "1 | 50 | 80.0"
  tab.type("Harvests", "data;talhão;t;obs\n01/06/2019;1;4000;ticket #55")
  expect tab.count(css(".problems")) == 0 and only_season_in(tab)[0] == "1 | 50 | 80.0"
}
