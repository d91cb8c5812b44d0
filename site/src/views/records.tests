import test_tabs { css, open_blank_tab, wait }
import ../rules/notes
import ./helpers {
  go_to, open_records, open_two_fields, open_with, problems_in, rows_of, status_of,
}

with test_tabs

const survey = "2019-01-01 survey 1 at 10 ha"

test "every sample in the guide can be read, and means the same in both languages" {
  sample = each(Sample.all)
  english = notes.read("2020-01-01 {sample.english}", :point)
  expect english.notes.size == 1
  expect english == notes.read("2020-01-01 {sample.portuguese}", :comma)
}

test "the example has nothing wrong with it" {
  tab = open_records()
  expect tab.texts(css(".editor h2")) == ["Field notes 18 notes", "Harvests 68 records"]
  expect tab.count(css(".problems")) == 0
}

test "mistakes are listed by line, until they're mended" {
  tab = open_with([survey, "2020-01-01 retire 2", "soon"], ["2019-06-01 1 lots"])
  expect tab.texts(css(".problems li")) == [
    "Line 2 No field is numbered 2 on 2020-01-01.",
    "Line 3 Expected a date such as 2021-08-31 or 31/08/2021, but found “soon”.",
    "Line 1 Expected tonnes written like 1,234.5, to 3 decimals at most, but found “lots”.",
  ]
  tab.click("Line 3")
  expect tab.is_focused("Field notes")
  tab.type("Field notes", survey)
  tab.type("Harvests", "2019-06-01 1 800")
  expect tab.count(css(".problems")) == 0
}

test "a long list of mistakes is cut short" {
  tab = open_with(List.filled(25, "oops"), [])
  expect tab.texts(css(".problems li")).last() == "And 5 more."
}

test "figures with decimal commas get an offer to read them that way" {
  tab = open_with(["01/01/2019 medir 1 com 10,5 ha"], ["01/06/2019;1;1.020,5"])
  tab.click("Read them that way")
  expect tab.value("Figures look like") == "comma"
  expect tab.count(css(".problems")) == 0 and not tab.is_visible("Read them that way")
}

test "a wider tolerance lets a note through" {
  tab = open_with([survey, "2020-01-01 split 1 into 2 5 ha, 3 4.8 ha"], [])
  expect tab.count(css(".problems li")) == 1
  tab.type("Areas may differ by", "2%")
  expect tab.count(css(".problems li")) == 0
}

test "what's entered outlasts a reload, and two tabs don't undo each other's edits" {
  first = open_with([survey], [])
  second = open_records()
  second.type("Harvests", "2019-06-01 1 800")
  first.type("Field notes", "{survey} # checked")
  expect first.value("Harvests") == "2019-06-01 1 800"
  second.reload()
  go_to(second, "records")
  expect second.value("Field notes") == "{survey} # checked"
  expect second.value("Harvests") == "2019-06-01 1 800"
}

test "a note in the future, or a resurvey that's far out, is followed but questioned" {
  notes = [
    survey,
    "2091-01-01 renumber 1 as 2",
    "2020-01-01 resurvey 1 at 11 ha",
    "2021-01-01 resurvey 1 at 110 ha",
  ]
  tab = open_with(notes, [])
  expect tab.texts(css(".problems li")) == [
    "Line 2 This date is still to come, but the note counts as done.",
    "Line 4 That's over a tenth away from the 11 ha on record.",
  ]
  expect status_of(tab, "records") == "2 things to check"
}

const large_field = "2019-01-01 survey 1 at 50 ha"
const to_come = "This date is still to come. Check the day, the month and the year."

test "a harvest in the future is counted but questioned" {
  tab = open_with([large_field], ["2019-06-01;1;2500", "2091-08-01;1;1500"])
  expect tab.texts(css(".problems li")) == ["Line 2 {to_come}"]
  expect status_of(tab, "records") == "1 thing to check"
  go_to(tab, "history")
  expect tab.texts(css(".history thead th"))[2..4] == ["2019/20", "2091/92"]
  expect rows_of(tab, ".history") == ["1 | 50 | 50.0 | 30.0 | 40.0"]
}

test "a harvest in the future is questioned even if it's held back" {
  tab = open_with([large_field], ["2091-08-01;9;1500"])
  expect tab.texts(css(".problems li")) == [
    "Line 1 {to_come}",
    "Line 1 No field is numbered 9 on 2091-08-01, so 1,500 t are held back.",
  ]
  go_to(tab, "carrying")
  expect rows_of(tab, ".balances")
    == ["2091/92 |  | 1,500.000 | 0.000 | 0.000 | 0.000 | 1,500.000 | 0 kg"]
}

test "a harvest in the future is questioned even while a note is wrong" {
  tab = open_with(["oops"], ["2091-08-01;1;1500"])
  expect tab.texts(css(".problems.warning li")) == ["Line 1 {to_come}"]
}

test "a line's warnings keep their order" {
  tab = open_two_fields(notes: ["2091-02-01 renumber 1 as 3"], harvests: [
    "2091-02-01;3;10", "2091-02-01;3;10",
  ])
  same_day = "Field 3 was redrawn that same day. This counts for the new one."
  expect problems_in(tab) == [
    "Line 3 This date is still to come, but the note counts as done.",
    "Line 1 {to_come}",
    "Line 1 {same_day}",
    "Line 1 That makes 0.4 t/ha for the season. Check the unit and the decimal mark.",
    "Line 2 {to_come}",
    "Line 2 This repeats line 1. Both are counted.",
    "Line 2 {same_day}",
  ]
}

// A test starts on 2027-03-01, just after 09:00 UTC.
test "today is the reader's own, for harvests as for notes" {
  set_time_limit(120s)
  (zone, today, tomorrow) = each(
    ("America/Sao_Paulo", "2027-03-01", "2027-03-02"),
    ("Pacific/Honolulu", "2027-02-28", "2027-03-01"),
  )
  tab = open_blank_tab()
  tab.set_time_zone(zone)
  tab.visit("/")
  go_to(tab, "records")
  tab.type("Field notes", "{large_field}\n{today} survey 2 at 5 ha\n{tomorrow} survey 3 at 5 ha")
  tab.type("Harvests", "{today};1;4000\n{tomorrow};1;4000")
  expect tab.texts(css(".problems li"))
    == ["Line 3 This date is still to come, but the note counts as done.", "Line 2 {to_come}"]
}

test "on a page that's left open overnight, the new day is no longer to come" {
  set_time_limit(120s)
  tab = open_with([large_field], ["2027-03-02;1;4000"])
  expect tab.texts(css(".problems li")) == ["Line 1 {to_come}"]
  wait(24h)
  expect tab.count(css(".problems")) == 0
}

test "clicking a line's number scrolls to it, and puts the caret at its end" {
  remarks = List.filled(100, "# Nothing yet")
  tab = open_with(remarks + ["2019-01-01 survey 1 at 10"] + remarks, [])
  tab.click("Line 101")
  box = tab.bounding_box(css(".editor:first-child .code-field"))
  text = tab.bounding_box("Field notes")
  expect (text.y + text.height / 2.0 - box.y - box.height / 2.0).abs() < 20.0
  for key in ["h", "a"] { tab.press(key) }
  expect tab.count(css(".problems")) == 0
}

test "what's entered outlasts a crash, which takes the latest writes to plain storage" {
  tab = open_records()
  tab.click("Enter your own")
  before = tab.stored(:local, "records")
  tab.paste("Field notes", survey)
  tab.store(:local, "records", before, is_heard: false)
  tab.reload()
  go_to(tab, "records")
  expect tab.value("Field notes") == survey
}

test "records from an earlier version are kept until they've been saved again" {
  is_full = each(false, true)
  tab = open_blank_tab()
  tab.store(
    :local,
    "records",
    `{"notes":"# mine","harvests":"","mark":"comma","first_month":9,"tolerance":1}`,
  )
  tab.visit("/")
  go_to(tab, "records")
  tab.set_storage_full(is_full)
  tab.paste("Harvests", "# more")
  tab.reload()
  go_to(tab, "records")
  expect tab.value("Field notes") == "# mine" and tab.value("Seasons start in") == "9"
  expect tab.value("Harvests") == if is_full { "" } else { "# more" }
  expect (tab.stored(:local, "records") is not none) == is_full
}
