import ./helpers { date }

fn weights(text: Str, mark: DecimalMark = :point) -> List<Int> {
  logbook = read(text, mark)
  expect logbook.problems == []
  logbook.harvests.map(harvest => harvest.kilos)
}

fn problems(text: Str) -> List<Text> {
  read(text, :point).problems.map(problem => "{problem.line}: {problem.message}")
}

fn too_wide(count: Int) -> Text {
  "Between spaces, a line needs just 3 cells, but this has {count}. Put tabs or semicolons between the cells."
}

test "cells may be set apart by tabs, semicolons, commas or spaces" {
  row = each(
    "2021-08-31\t012\t3,850.5\t\t",
    "31/08/2021; 12; 3850.5",
    "2021-08-31, 12, 3850.5 # second cut",
    `2021-08-31,12,"3,850.5"`,
    "  2021-08-31  12  3,850.5",
  )
  expect read(row, :point).harvests
    == [Harvest { line: 1, day: date("2021-08-31"), number: "12", kilos: 3_850_500 }]
}

test "headings say where the cells are, and in what unit" {
  sheet = "\u{feff}Talhão;Variedade;t/ha;ATR kg/t;Peso (t);Data do corte\r\n12;RB86;80;140;3.850,5;31/08/2021"
  expect weights(sheet, mark: :comma) == [3_850_500]
  expect weights("date,field,kg\n2021-08-31,12,3850\nfield tonnes date\n12 2 2022-01-01")
    == [3_850, 2_000]
}

test "a weight that a comma has cut in two isn't read as its first half" {
  expect problems("2021-08-31,12,3,850") == [
    "1: Expected 3 cells, but found 4. Add a row of headings, or put tabs or semicolons between the cells.",
  ]
}

test "a row that can't be read is reported, and the rest are kept" {
  text = "2021-08-31;12;-5\n\n2021-08-31;12;5\n2021;12;5\n2021-08-31;;5\n2021-08-31;\"12;5"
  expect read(text, :point).harvests.map(harvest => harvest.line) == [3]
  expect problems(text) == [
    "1: Expected tonnes written like 1,234.5, to 3 decimals at most, but found “-5”.",
    "4: Expected a date such as 2021-08-31 or 31/08/2021, but found “2021”.",
    "5: Expected a field number such as 12 or 12A, but it's missing.",
    "6: A quotation mark is out of place.",
  ]
}

test "headings with two weights aren't guessed at" {
  logbook = read("date;field;gross t;net t\n2021-08-31;12;6;5", :point)
  expect logbook.harvests == [] and logbook.problems.size == 2
}

test "no dated row is dropped without a word" (rest: Text) {
  logbook = read("2021-08-31;{rest.replace("\n", "")}", :point)
  expect logbook.harvests.size + logbook.problems.size == 1
}

test "a garbled record isn't taken for a row of headings" {
  expect problems("dia 5; talhão 12; 300 t").size == 1
  expect problems("2021-08-31;data“field“kg").size == 1
  expect problems("2021-08-31;date;field;kg").size == 1
  expect problems("date field kg;").size == 1
}

test "a rate isn't taken for the weight" {
  rate = each("sugar kg/t", "kg (t)", "R$/t", "kg/ton", "tonnes per acre", "t por alqueire", "t %")
  expect problems("date;field;weight;{rate}") == [
    "1: If these are headings, they need just one each of “date”, “field”, and “tonnes” or “kg”.",
  ]
}

test "rows are reported until the headings above them can be read" {
  heading = each(
    "date;field;kg 2021",
    "date;tonnes;plot",
    "field #;date;kg",
    "fecha;lote;peso",
    "date;field;2021",
    "data\ttalhão\t\"peso",
  )
  text = "{heading}\n2021-08-31;12;3850\ndate;field;t\n2021-08-31;12;7"
  expect read(text, :point).harvests.map(harvest => harvest.kilos) == [7_000]
  expect problems(text)[1..]
    == ["2: Mend the headings on line 1 first, or put “# ” before that line if it has none."]
}

test "a subtotal, a caption or a faulty row doesn't stop the rows below it" {
  line = each(
    "Total;;5000 t",
    "Safra 2021",
    "Total",
    ";;",
    "31/02/2021;12;5;wet;late;burnt",
    "Subtotal;Talhão 12;5000",
    "31/ago/21;Talhão 12;5 ton",
    ";12A;5;RB867515;wet",
  )
  logbook = read("date;field;kg\n{line}\n2021-08-31;12;7", :point)
  expect logbook.harvests.map(harvest => harvest.kilos) == [7] and logbook.problems.size == 1
}

test "thousands of tonnes aren't read as tonnes" {
  title = each("mil t", "Milhares de toneladas", "thousand tonnes", "1000 t")
  logbook = read("date;field;{title}\n2021-08-31;12;5", :point)
  expect logbook.harvests == [] and logbook.problems.size == 2
}

test "a row whose cells may have slid into the next column is reported" {
  expect problems("date,field,t,remark\n2021-08-31,12,3,850,")
    == ["2: Expected 4 cells, but found 5. Put tabs or semicolons between the cells."]
  expect problems("date field loads t atr\n2021-08-31 12   500 140")
    == ["1: {too_wide(5)}", "2: {too_wide(4)}"]
  expect problems("date field net t atr\n2021-08-31 12 500 140").size == 2
  expect problems("date;field;t;atr\n2021-08-31 12 140")
    == ["2: Expected 4 cells, but found 3. Put tabs or semicolons between the cells."]
}

test "a row with two faults gets one message" {
  lines = [
    "date;field;loads;tonnes",
    "31/02/2019;1;4000",
    "31/02/2019;1;4#0",
    "date,field,tonnes,notes",
    "31/02/2019,1,3,850,",
    "28/02/2019,1,3,850,",
  ]
  expect read(lines.join("\n"), :point).harvests == []
  expect problems(lines.join("\n")) == [
    "2: Expected 4 cells, but found 3. Keep the blank ones, and put quotation marks round any that has the separator in it.",
    "3: A # starts a remark, so it may have cut “4” short. Take it out, or put a space before it if a remark follows.",
    "5: Expected a date such as 2021-08-31 or 31/08/2021, but found “31/02/2019”.",
    "6: Expected 4 cells, but found 5. Put tabs or semicolons between the cells.",
  ]
  expect problems("date;field;tonnes;notes\n31/02/2019,1,3,850\n28/02/2019,1,3,850") == [
    "2: Expected a date such as 2021-08-31 or 31/08/2021, but found “31/02/2019”.",
    "3: A figure may be cut in two here. Put tabs or semicolons between the cells.",
  ]
}

test "a heading that's too wide for spaces stops its rows, however they're set apart" {
  expect problems("date field net t\n2021-08-31;12;500;140") == [
    "1: {too_wide(4)}",
    "2: Mend the headings on line 1 first, or put “# ” before that line if it has none.",
  ]
}

test "a decimal comma doesn't hide that a row is too wide for spaces" {
  expect problems("01/06/2019 12 420 138,5 CTC 4") == ["1: {too_wide(6)}"]
  expect weights("remark,date,field,t\nburnt on 30/05/2019 at night,01/06/2019,12,7") == [7_000]
}

test "a row's blank cells count, and those in its remark don't" {
  advice = "Keep the blank ones, and put quotation marks round any that has the separator in it."
  heading = "date;field;loads;t;atr"
  expect weights("{heading}\n2021-08-31;12;;500; # wet; late") == [500_000]
  expect problems("{heading}\n2021-08-31;12;9;500\n2021-08-31;12;9;500;140;")
    == ["2: Expected 5 cells, but found 4. {advice}", "3: Expected 5 cells, but found 6. {advice}"]
  expect problems("{heading}\n2021-08-31;12;500;140 # wet; late")
    == ["2: Expected 5 cells, but found 4 before the #. {advice}"]
}

test "blank cells at a row's end don't matter where nothing can have slid" {
  expect weights("2021-08-31,12,3,,") == [3_000]
  expect weights("date,field,t,remark\n2021-08-31,12,3\n2021-08-31,12,4,") == [3_000, 4_000]
  expect weights("date;field;t;remark\n2021-08-31;12;3\n2021-08-31;12;4;;;") == [3_000, 4_000]
  expect weights("t;date;field;remark\n3;2021-08-31;12\n4;2021-08-31;12;;;") == [3_000, 4_000]
}

test "a row or a heading whose first cell starts with # isn't lost as a remark" {
  message = "A # starts a remark. Take it out if this line counts, or else put a space after it."
  expect problems("ticket;date;field;t\n#41;2021-08-31;12;3850") == ["2: {message}"]
  expect problems("########\t12A\t3850") == ["1: {message}"]
  expect problems("field date t\n#N/A 2021-08-31 3,850") == ["2: {message}"]
  logbook = read("ticket;date;field;t\n#;date;field;kg\n41;2021-08-31;12;3850", :point)
  expect logbook.harvests == [] and logbook.problems.map(problem => problem.line) == [2, 3]
}

test "a remark, or a row that's been set aside, is skipped" {
  line = each("#", "#####", "#second cut of field 12", "# 41;2021-08-31;12;5", "#2021-08-31;12;5")
  expect weights("{line}\n2021-08-31;12;7") == [7_000]
}

test "a # that runs into a date, a field or a weight is named, even between quotation marks" {
  (row, cell) = each(
    ("2021-08-3#1;12;7", "2021-08-3"),
    ("2021-08-31 1#2 7", "1"),
    ("2021-08-31,12,7#wet", "7"),
    (`2021-08-31;12;"40#00"`, `"40`),
  )
  expect problems(row) == [
    "1: A # starts a remark, so it may have cut “{cell}” short. Take it out, or put a space before it if a remark follows.",
  ]
}

test "a remark may follow any space, a separator, another cell or a heading" {
  row = each("7 #2", "7\u{a0}#2", "7;#2", "7;ticket#55")
  expect weights("date;field;t;remark#s\n2021-08-31;12;{row}") == [7_000]
  expect weights("date;field;t#net\n2021-08-31;12;7") == [7_000]
}

test "a heading with years, numbering or a # in its titles is still a heading" {
  heading = each(
    "Corte;Quadra;kg 2021",
    "Data 2021;Talhão 2021;kg 2021",
    "1. Data;2. Talhão;3. kg",
    "Cut #;Field;kg",
  )
  logbook = read("{heading}\n2021-08-31;12;3850", :point)
  expect logbook.harvests == [] and logbook.problems.map(problem => problem.line) == [1, 2]
}

test "a row that starts with a spreadsheet's error is reported, whatever its field's cell has" {
  row = each("########;T12;3850", "#N/A;#N/A;3850", "#REF!\t\t3850", "#N/D #N/D 3850")
  expect problems(row)
    == ["1: A # starts a remark. Take it out if this line counts, or else put a space after it."]
}

test "a tare, a planting date or today's number isn't taken for the harvest's" {
  expect problems("data;talhão;peso líquido;tara (t)\n2021-08-31;12;3850;1400").first()
    == "1: If “tara (t)” is the cane that was cut, call it “tonnes” or “kg”. If not, give that title to the right column, and rename this one."
  expect problems("Data de plantio;Corte;Talhão;t\n2018-03-01;2021-08-31;12;3850").first()
    == "1: If “Data de plantio” is the day of the harvest, call it “date”. If not, give that title to the right column, and rename this one."
  expect problems("Data;Gleba;Talhão atual;t\n2021-08-31;14;12;3850").first()
    == "1: If “Talhão atual” is the field's number on that day, call it “field”. If not, give that title to the right column, and rename this one."
}

test "a title may say more about its own column" {
  heading = each(
    "Data da colheita;Nº do talhão;Produção de cana (t)",
    "Data/hora da pesagem;Cód. talhão;Peso líq. (ton)",
    "harvest_date;field_id;net_weight_t",
    "Date (dd/mm/yyyy);Field number;Metric tons",
  )
  expect weights("{heading}\n2021-08-31;12;7") == [7_000]
}

test "a title with its date in another order says which dates are read, however it's spelled" {
  title = each(
    "Date (yyyy-dd-mm)",
    "Date mm/dd",
    "Day (mm/day/yyyy)",
    "Data (mês/dia/ano)",
    "Date (m/d/yy)",
    "date_MMDDYYYY",
    "Date (dd/mm/yyyy and mm/dd/yyyy)",
  )
  expect problems("field;t;{title}\n12;7;06/04/2020") == [
    "1: The page only reads dates as day, month, year (31/08/2021) or year, month, day (2021-08-31). Rewrite those under “{title}”, and then their title.",
    "2: Mend the headings on line 1 first, or put “# ” before that line if it has none.",
  ]
}

test "a title's order of dates is judged before its other words" {
  mend_first = "2: Mend the headings on line 1 first, or put “# ” before that line if it has none."
  expect problems("Data mmaaaa;Talhão;t\n2019-06-01;1;4000") == [
    "1: The page only reads dates as day, month, year (31/08/2021) or year, month, day (2021-08-31). Rewrite those under “Data mmaaaa”, and then their title.",
    mend_first,
  ]

  title = each("Data (aa/mm/dd)", "Data ddmmaaaa")
  expect problems("{title};Talhão;t\n2019-06-01;1;4000") == [
    "1: If “{title}” is the day of the harvest, call it “date”. If not, give that title to the right column, and rename this one.",
    mend_first,
  ]
}

test "a title may give the start of an order that's read, or both of them" {
  title = each("Dia da colheita (aaaa-mm-dd)", "Date (dd/mm)", "Date (dd/mm/yyyy and yyyy-mm-dd)")
  expect weights("{title};field;t\n2021-08-31;12;7") == [7_000]
}

test "a weight that's typed below a pasted sheet doesn't spill into its spare column" {
  expect problems("date;field;t;remark\n2021-08-31,12,3,850")
    == ["2: A figure may be cut in two here. Put tabs or semicolons between the cells."]
  expect problems("date;field;t;remark\n2021-08-31 12 3 850") == ["2: {too_wide(4)}"]
  expect weights("date;field;t;remark\n2021-08-31,12,3850\n2021-08-31,12,7,") == [3_850_000, 7_000]
}

test "in a typed row, a cell of two words doesn't make up for a blank one" {
  sheet = "variety,date,planted,remark,t,field\n 2019-01-01 2020-01-01 wet, late 0 12"
  expect problems(sheet) == ["2: {too_wide(6)}"]
}
