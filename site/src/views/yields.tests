// Downloads the yields, and reads the file back.
import csv
import test_tabs { BrowserTab, css, wait }
import ./helpers { download_by, go_to, open_small_estate, open_with, rows_of }

with test_tabs

const surveys = """
  2019-01-01 survey 1 at 50 ha
  2019-01-01 survey 2 at 50 ha
  2019-01-01 survey 10 at 20 ha
  """

const cuts = """
  2019-06-01;1;6000
  2019-06-01;2;3000
  2020-06-01;1;5000
  2020-06-01;10;1234
  """

const plain_file: List<Text> = [
  "field,area_ha,2019/20,2020/21,mean_t_per_ha",
  "1,50.0000,120.00,100.00,110.00",
  "2,50.0000,60.00,,60.00",
  "10,20.0000,,61.70,61.70",
]

fn download_yields(tab: BrowserTab, separator: csv.Separator = ',') -> List<Text> {
  file = download_by(tab, "Download yields")
  expect file.name == "harvest-yields.csv"
  file.unquoted_lines(separator: separator)
}

test "each field has a row of yields, even when History shows tonnes" {
  tab = open_with([surveys], [cuts], stage: "history")
  expect download_yields(tab) == plain_file
  tab.click("tonnes")
  expect download_yields(tab) == plain_file
}

test "a harvest of nothing is zero, and a field with no harvest has empty cells" {
  tab = open_with(
    [surveys, "2019-01-01 survey 3 at 5 ha"],
    [cuts, "2020-06-01;2;0"],
    stage: "history",
  )
  expect download_yields(tab)[2..4] == ["2,50.0000,60.00,0.00,30.00", "3,5.0000,,,"]
}

test "a yield and a mean are for the hectares that have a record" {
  tab = open_with(
    [surveys, "2021-02-01 merge 1, 2 into 1", "2021-02-01 renumber 10 as 2"],
    [cuts],
    stage: "history",
  )
  expect download_yields(tab)[1..] == ["1,100.0000,90.00,100.00,93.33", "2,20.0000,,61.70,61.70"]
}

test "the yields follow the estate's decimal mark" {
  tab = open_with([surveys], [cuts])
  tab.type("Figures look like", "1.234,5")
  go_to(tab, "history")
  expect download_yields(tab, separator: ';')[..2]
    == ["field;area_ha;2019/20;2020/21;mean_t_per_ha", "1;50,0000;120,00;100,00;110,00"]
}

test "fields and seasons that a spreadsheet would alter are guarded, and their yields aren't" {
  tab = open_with(
    ["2011-01-01 survey 3-07 at 10 ha"],
    ["2011-06-01;3-07;800", "2012-06-01;3-07;700"],
    stage: "history",
  )
  expect download_yields(tab)
    == ["field,area_ha,'2011/12,'2012/13,mean_t_per_ha", "'3-07,10.0000,80.00,70.00,75.00"]
}

test "an unreadable line is named before the yields" {
  lines = download_yields(open_with([surveys], [cuts, "2020-06-01;2;lots"], stage: "history"))
  expect lines[..2] == [plain_file[0], "unreadable line 5,,,,"]
  expect lines[2..] == plain_file[1..]
}

test "sorting, searching and paging leave all 300 fields in the file, in order" {
  set_time_limit(120s)
  notes = List.filled_by(300, at => "2019-01-01 survey {at + 1} at 40 ha")
  harvests = List.filled_by(300, at => "2019-06-01;{at + 1};{3000 + 4 * (at + 1)}")
  tab = open_with([notes.join("\n")], [harvests.join("\n")], stage: "history")
  for _ in 0..2 { tab.click(css("th button", text: "Mean")) }
  tab.type("Find a field", "7")
  wait(1s)
  expect rows_of(tab, ".history")[0] == "297 | 40 | 104.7 | 104.7"

  lines = download_yields(tab)
  expect (lines[1], lines[300]) == ("1,40.0000,75.10,75.10", "300,40.0000,105.00,105.00")
  expect lines[1..] == List.filled_by(300, at => {
    yield = "{(751 + at) / 10}.{(751 + at) % 10}0"
    "{at + 1},40.0000,{yield},{yield}"
  })

  tab.click("Next page")
  expect download_yields(tab) == lines
}

test "the file marks just the figures that History does" {
  tab = open_small_estate("history")
  expect rows_of(tab, ".history")[1] == "7 | 100 | ≈84.0 | 70.0* | 91.0 | ≈83.5"
  expect download_yields(tab)[1..] == [
    "5,30.0000,80.00,,0.00,40.00,yes,,yes,yes",
    "7,100.0000,84.00,70.00,91.00,83.46,yes,no,no,yes",
    "12,50.0000,70.00,,90.00,80.00,no,,no,no",
  ]

  // Field 7's 91.005 t/ha is a tie, which both files have to round the same way.
  expect download_by(tab, "Download CSV").text
    .lines()
    .has("2021/22,7,9100.500,9100.500,0.000,no,100.0000,100.0000,91.00")
}

test "both downloads fit on a phone" {
  tab = open_small_estate("history")
  for width in [320, 390] {
    tab.resize(width, 800)
    expect not tab.overflows_horizontally(css("html"))
    for label in ["Download CSV", "Download yields"] {
      box = tab.bounding_box(label)
      expect box.x >= 0.0 and box.x + box.width <= F64(width)
    }
  }
}
