import test_tabs { BrowserTab, css, open_tab }
import ./views/helpers { go_to, history_in, open_records, open_with, rows_of, status_of }

with test_tabs

const survey = "2019-01-01 survey 1 at 10 ha"

test "an agronomist clears the example, enters an estate and reads its history" {
  tab = open_tab("/")
  expect tab.is_visible("This is an example estate.")
  tab.click("Enter your own")
  expect tab.value("Field notes") == "" and tab.value("Harvests") == ""
  tab.paste("Field notes", "{survey}\n2020-01-01 split 1 into 1 7.5 ha, 2 2.5 ha")
  tab.paste("Harvests", "Date\tField\tTonnes\n01/06/2019\t1\t800\n01/06/2020\t1\t450")
  go_to(tab, "history")
  expect rows_of(tab, ".history")
    == ["1 | 7.5 | ≈80.0 | 60.0 | ≈70.0", "2 | 2.5 | ≈80.0 | – | ≈80.0"]
}

test "the example in README.md runs as shown" {
  notes = """
    2019-01-15 survey 12 at 60 ha
    2019-01-15 survey 14 at 40 ha
    2020-02-20 split 12 into 12A 40 ha, 12B 20 ha
    2021-02-10 merge 12B, 14 into 12
    """
  harvests = """
    date;field;tonnes
    2019-06-02;12;4800
    2019-07-10;14;2600
    2020-06-15;12A;3000
    2020-07-20;14;2400
    2021-08-14;12;5400
    """
  tab = open_tab("/")
  tab.click("Enter your own")
  tab.paste("Field notes", notes)
  tab.paste("Harvests", harvests)
  expect status_of(tab, "records") == "4 notes, 5 harvests"
  expect history_in(tab)
    == ["12 | 60 | ≈70.0 | 60.0* | 90.0 | ≈75.0", "12A | 40 | ≈80.0 | 75.0 | – | ≈77.5"]
  expect tab.texts(css(".history th")) == ["Field", "ha", "2019/20", "2020/21", "2021/22", "Mean"]
}

test "one's own records are only discarded after a question" {
  tab = open_with([survey], [])
  tab.click("Show the example")
  tab.click("Cancel")
  tab.click("Clear")
  tab.press("escape")
  expect tab.value("Field notes") == survey
  tab.click("Show the example")
  tab.click("Discard")
  expect tab.value("Field notes").starts_with("# Fazenda")
  expect status_of(tab, "history") == "9 fields today"
}

test "the figures follow the records even when the browser can't save them" {
  tab = open_with([survey], [])
  tab.set_storage_full(true)
  tab.paste("Harvests", "2019-06-01 1 800")
  tab.type("Seasons start in", "January")
  go_to(tab, "history")
  expect rows_of(tab, ".history") == ["1 | 10 | 80.0 | 80.0"]
}

test "no stage is wider than a phone" {
  tab = open_tab("/")
  tab.resize(390, 800)
  for stage in stages.Stage.all {
    go_to(tab, stage.name)
    expect not tab.overflows_horizontally(css("html"))
  }

  expect tab.bounding_box(css(".day", text: "2019-01-15")).height > 10.0
}

test "clicking and typing at random doesn't break the page" {
  set_time_limit(120s)
  open_tab("/").run_random_steps(80)
}

// Each year, twenty of the 300 fields give a hectare to a neighbour, and twenty pairs swap numbers.
fn open_large_estate(stage: Str) -> BrowserTab {
  var notes = List.filled_by(300, at => "2010-01-01 survey {at + 1} at {30 + at % 23} ha")
  var harvests = List<Text>()
  for year in 2010..2025 {
    for turn in 0..20 {
      number = (year * 37 + turn * 15) % 298 + 1
      notes.push("{year}-02-01 move 1 ha from {number} to {number + 1}")
      notes.push("{year}-03-01 renumber {number} as {number + 2}, {number + 2} as {number}")
    }

    for number in 1..=300 { harvests.push("{year}-06-01;{number};{3000 + number}.001") }
  }

  open_with(notes.map(line => line[..]), harvests.map(line => line[..]), stage: stage)
}

test "fifteen seasons of a large estate balance" {
  set_time_limit(120s)
  tab = open_large_estate("carrying")
  expect status_of(tab, "history") == "300 fields today"
  expect tab.texts(css(".balances td:nth-child(3)")) == List.filled(15, Text("945,150.300"))
  expect tab.texts(css(".balances .badge")) == List.filled(15, Text("0 kg"))
  go_to(tab, "succession")
  expect tab.is_checked("Only related fields")
  tab.click("Only related fields")
  expect tab.count(css(".band")) == 1_500
}

test "a stage that's open follows another tab's edits" {
  set_time_limit(120s)
  stage = each("succession", "areas", "carrying", "history")
  reader = open_tab("/")
  go_to(reader, stage)
  writer = open_records()
  writer.type("Field notes", survey)
  expect status_of(reader, "history") == "1 field today"
  writer.click("Clear")
  writer.click("Discard")
  expect reader.is_visible("There are no fields yet. Begin with a survey of each one.")
  writer.click("Show the example")
  expect status_of(reader, "history") == "9 fields today" and reader.count(css(".sheet")) >= 2
}

test "the history follows the estate's decimal mark" {
  tab = open_with(["2019-01-01 survey 1 at 12,5 ha"], ["2019-06-01;1;1.020"])
  tab.click("Read them that way")
  go_to(tab, "history")
  expect rows_of(tab, ".history") == ["1 | 12,5 | 81,6 | 81,6"]
  expect tab.texts(css(".totals dd")) == ["1.020 t 100%", "0 t 0%"]
}

test "saved records mean the same after a look at the example" {
  tab = open_with([survey], ["2019-06-01;1;1.020"])
  tab.type("Figures look like", "1.234,5")
  tab.click("Show the example")
  tab.click("Discard")
  expect status_of(tab, "records") == "18 notes, 68 harvests"
  tab.click("Enter your own")
  tab.paste("Field notes", survey)
  tab.paste("Harvests", "2019-06-01;1;1.020")
  go_to(tab, "history")
  expect rows_of(tab, ".history") == ["1 | 10 | 102,0 | 102,0"]
}

test "the example is still known for one after a reload, with decimal commas" {
  tab = open_records()
  tab.type("Figures look like", "1.234,5")
  tab.click("Enter your own")
  tab.click("Show the example")
  tab.reload()
  expect tab.is_visible("This is an example estate.")
  expect status_of(tab, "records") == "18 notes, 68 harvests"
  go_to(tab, "records")
  expect tab.value("Figures look like") == "comma"
}

test "no way of starting over changes a setting" {
  set_time_limit(120s)
  buttons: List<Text> = each(
    ["Clear", "Discard", "Show the example"],
    ["Show the example", "Discard", "Enter your own"],
  )
  tab = open_with([survey], [])
  tab.type("Figures look like", "1.234,5")
  tab.type("Seasons start in", "September")
  tab.type("Areas may differ by", "5%")
  for button in buttons { tab.click(button) }
  tab.reload()
  go_to(tab, "records")
  expect ["Figures look like", "Seasons start in", "Areas may differ by"].map(it => tab.value(it))
    == ["comma", "9", "5"]
}
