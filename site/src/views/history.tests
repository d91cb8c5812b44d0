import test_tabs { css, wait }
import ./helpers { download_by, go_to, open_small_estate, open_with, rows_of, status_of }

with test_tabs

const survey = "2019-01-01 survey 1 at 10 ha"

test "yields are compared on today's boundaries, with estimates and partial seasons marked" {
  tab = open_small_estate("history")
  expect tab.texts(css(".history th")) == ["Field", "ha", "2019/20", "2020/21", "2021/22", "Mean"]
  expect rows_of(tab, ".history") == [
    "5 | 30 | ≈80.0 | – | ≈0.0 | ≈40.0",
    "7 | 100 | ≈84.0 | 70.0* | 91.0 | ≈83.5",
    "12 | 50 | 70.0 | – | 90.0 | 80.0",
  ]
  expect status_of(tab, "history") == "3 fields today"
}

test "the same table can be read in tonnes" {
  tab = open_small_estate("history")
  tab.click("tonnes")
  expect rows_of(tab, ".history") == [
    "5 | 30 | ≈2,400 | – | ≈0 | ≈2,400",
    "7 | 100 | ≈8,400 | 4,200* | 9,101 | ≈21,701",
    "12 | 50 | 3,500 | – | 4,500 | 8,000",
  ]
}

test "fields can be ranked by their mean" {
  tab = open_small_estate("history")
  tab.click(css("th button", text: "Mean"))
  expect tab.texts(css(".history tbody td:first-child")) == ["5", "12", "7"]
}

test "a harvest changes season when the first month does" {
  tab = open_small_estate("records")
  tab.type("Seasons start in", "January")
  go_to(tab, "history")
  expect tab.texts(css(".history th"))[2..5] == ["2019", "2020", "2021"]
  expect rows_of(tab, ".history")[1] == "7 | 100 | ≈80.0* | 78.0 | 91.0 | ≈83.5"
}

test "no figure is shown while a note is wrong" {
  tab = open_with([survey, "2020-01-01 retire 2"], ["2019-06-01 1 800"], stage: "history")
  expect tab.count(css(".history")) == 0
  expect tab.has_text(css(".alert"), "Line 2: No field is numbered 2 on 2020-01-01.")
  expect status_of(tab, "records") == "1 line to mend"
  tab.click("Open the records")
  tab.type("Field notes", survey)
  go_to(tab, "history")
  expect rows_of(tab, ".history") == ["1 | 10 | 80.0 | 80.0"]
}

test "the history says which harvests it leaves out" {
  tab = open_with(
    [survey],
    ["2019-06-01 1 800", "2019-06-01 2 5", "2019-06-01 1 ?"],
    stage: "history",
  )
  expect tab.texts(css(".alert span")) == [
    "The figures leave out 1 line of harvests that can't be read.",
    "No field gets 1 harvest whose number wasn't in use on the day.",
  ]
}

test "an estate with nothing to show says what's missing" {
  tab = open_with([], [], stage: "history")
  expect tab.is_visible("There are no fields yet. Begin with a survey of each one.")
  tab.click("Open the records")
  tab.type("Field notes", "{survey}\n2020-01-01 retire 1")
  go_to(tab, "history")
  expect tab.is_visible("There are no harvests to carry yet.")
  tab.click("Open the records")
  tab.type("Harvests", "2019-06-01 1 800")
  go_to(tab, "history")
  expect tab.is_visible("All the land has been retired.")
}

test "a large estate's fields can be searched" {
  surveys = List.filled_by(30, at => "2019-01-01 survey {at + 1} at 10 ha")
  tab = open_with(surveys.map(line => line[..]), ["2019-06-01 30 800"], stage: "history")
  expect rows_of(tab, ".history").size == 25
  tab.type("Find a field", "30")
  wait(1s)
  expect rows_of(tab, ".history") == ["30 | 10 | 80.0 | 80.0"]
}

test "the history can be downloaded" {
  tab = open_small_estate("history")
  file = download_by(tab, "Download CSV")
  expect file.name == "harvest-history.csv"
  expect file.text.lines()[1..5] == [
    "2019/20,5,2400.000,0.000,2400.000,yes,30.0000,30.0000,80.00",
    "2019/20,7,8400.000,3600.000,4800.000,yes,100.0000,100.0000,84.00",
    "2019/20,12,3500.000,3500.000,0.000,no,50.0000,50.0000,70.00",
    "2019/20,retired land,800.000,0.000,800.000,yes,,,",
  ]
}

test "both downloads have the same decimal mark, guard and unreadable lines" {
  tab = open_with(
    [
      "2019-01-01 medir 3-07 com 12,5 ha",
      "2020-02-01 retirar 2,5 ha do 3-07",
      "2020-02-01 acrescentar 6 ha ao 3-07",
    ],
    ["01/06/2019;3-07;1.000", "01/07/2019;9;7,5", "01/08/2019;3-07;muito"],
  )
  tab.type("Figures look like", "1.234,5")
  go_to(tab, "history")
  (full, yields) = (download_by(tab, "Download CSV"), download_by(tab, "Download yields"))
  expect full.text.starts_with("\u{feff}") and yields.text.starts_with("\u{feff}")
  expect full.unquoted_lines(separator: ';') == [
    "season;field;total_t;measured_t;apportioned_t;is_estimate;area_ha;recorded_ha;yield_t_per_ha",
    ";unreadable line 3;;;;;;;",
    "2019/20;'3-07;800,000;0,000;800,000;yes;16,0000;10,0000;80,00",
    "2019/20;retired land;200,000;0,000;200,000;yes;;;",
    "2019/20;held back;7,500;7,500;0,000;no;;;",
  ]
  expect yields.unquoted_lines(separator: ';') == [
    "field;area_ha;2019/20;mean_t_per_ha;is_estimate_2019/20;is_estimate_mean",
    "unreadable line 3;;;;;",
    "'3-07;16,0000;80,00;80,00;yes;yes",
  ]
}

test "estimates are hatched, and better yields are shaded more deeply" {
  tab = open_small_estate("history")
  expect tab.texts(css(".figure.hatched")) == ["≈80.0", "≈0.0", "≈84.0"]
  expect tab.attribute(css(".figure", text: "≈0.0"), "style") == "--shade: 0;"
  expect tab.attribute(css(".figure", text: "91.0"), "style") == "--shade: 1;"
}

test "the download says which lines its figures leave out" {
  tab = open_with(
    [survey],
    ["2019-06-01 1 800", "2019-07-01 1 5O0", "31/06/2019 1 70"],
    stage: "history",
  )
  expect download_by(tab, "Download CSV").text.lines()[1..] == [
    ",unreadable line 2,,,,,,,",
    ",unreadable line 3,,,,,,,",
    "2019/20,1,800.000,800.000,0.000,no,10.0000,10.0000,80.00",
  ]
}

test "whichever lines are spoilt, each is either in the download's figures or named there" {
  spoilt = each(0..16)
  good: List<Text> = ["date;field;t", "2019-06-01;1;1", "2019-06-01;9;2", "2020-06-01;1;4"]
  lines = List.filled_by(4, at => if (spoilt >> at) % 2 == 1 { "{good[at]}x" } else { good[at] })
  tab = open_with([survey], [lines.join("\n"), good[0], "2021-06-01;1;8"], stage: "history")

  var tonnes = 0.0
  for row in download_by(tab, "Download CSV").rows()[1..] {
    tonnes += if row[1].strip_prefix("unreadable line ")?.to_int() is some(line) {
      [0.0, 1.0, 2.0, 4.0][line - 1]
    } else {
      row[2].to_float() else panic("that's a weight")
    }
  }

  expect tonnes == 15.0
}
