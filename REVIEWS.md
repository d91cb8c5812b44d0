# Reviews

Some points have since been mended, and README.md has today's rules for them. From the first review, those
are bug 1, the note that's entered twice, and `2019-06-02 12 1 050`. From the second, they're bugs 1 to 3.

## 2027-01-09, at 864944c

I built the site and drove it in Chromium. 400 random estates, with every kind of note, agreed with a
model of my own on both CSVs' areas, tonnes, yields, means, empty cells and estimate marks. Every season
balanced, and every stage opened. By hand I tried odd sheets and field numbers, the years 0 and 9999,
the same lines and files twice, undo, two tabs, saving and reopening, full and damaged storage, a 320 px
screen, and up to 1,000 fields with 80,000 harvests. No proved rule failed. I had no spreadsheet to
open the files in.

### Bugs, worst first

1. **A sheet with spaces between its cells can be read from the wrong column, with no warning.** The note
   is `2019-01-01 survey 12 at 10 ha`, and the harvests are these, as if copied from a mill's PDF:

       Data Talhão Peso (t) ATR Variedade
       01/06/2019 12 420 138.5 CTC 4
       02/06/2019 12 380 141.5 CTC 4

   Field 12 should have 800 t, at 80.0 t/ha, as it does with tabs between the cells. Or else the rows
   should be reported, since README.md says that a row is either read at its weight or reported. The page
   adds up the ATR column instead. History and both CSVs give 28 t/ha, from 280 t "measured", and
   there's nothing to mend or check. Likewise `date field net tonnes gross driver`, above
   `2019-06-01 12 800 1100 Ana Lima`, gives 1,100 t and not 800.

2. **The page can refuse to open a copy that it saved.** Open a Latin-1 CSV of 1,961,335 bytes in Harvests.
   Mine had a heading and 27,000 rows like
   `100000;01/06/2019;1;30.000;João da Conceição Araújo;ABC1D23;cana crua`. Press Save, then Clear, whose
   question says "To keep a copy, save both boxes first". Discard, and open the saved harvests.txt.
   The records should come back, since the page has just held them. But the saved file has 2,042,338 bytes,
   the page says "That's more than 2 MB.", and the box stays empty. The same happens with 30,000 such rows
   that were pasted, and had outlasted a reload. The file is whole, so its text can still be pasted in.

3. **Neither CSV guards a field that looks like a month and a number.** Survey `MAR12`, `12-MAR` and `SET-12`,
   give them a harvest, and download. TICKET.md and README.md say that a ' goes before a field that a
   spreadsheet would alter, and `stet doc csv.Writer.for_people` says that MAR12 is read as a date.
   All three are written bare, with either decimal mark, though `3-07` and `1E5` get the '.

4. **History can stay filtered by a search box that's gone.** Survey fields 1 to 26, add a harvest, and search
   History for 12. In another tab, add `2020-01-01 merge 25, 26 into 25`. The first tab should show all
   25 fields, or else the search that hides them. It shows only field 12, with no search box and no count
   of rows.

### For the owner to decide

I saw each of these. Unless it says otherwise, fields 1 and 2 have 50 ha each, and gave 6,000 t and 3,000 t
in 2019/20.

- **A note that's entered twice is followed twice, with no warning.** Only a repeated harvest gets one. Two
  copies of `2020-02-01 renumber 1 as 2, 2 as 1` undo each other, so each field shows the other's history,
  as measured. Two copies of a `move`, an `add`, a partial `retire`, or a `redraw` line whose field has a
  `rest`, double its hectares.
- **The yields file doesn't show when a yield comes from a sliver of the field.** If field 2 has no record
  in 2019/20, `move 0.1 ha from 1 to 2` gives it 120.00, marked only as an estimate. If 1 ha that gave 150 t
  is merged with 99 ha that have no record, the yield and the mean are 150.00 with no mark at all, and would
  top a ranking. History puts a * on the season, though not on the mean.
- **The gaps that README.md names lose tonnes without a word,** if the field has another harvest that season.
  Beside a good row of 2,000 t, each of these left field 1 at about 40 t/ha, where it should have over 80:
  - `2019-07-01,1,3,850`, under `date,field,tonnes,notes`, is 3 t.
  - `2019-07-01;1;2.100`, when the decimal mark is a point, is 2.1 t.
  - `2019-07-01;1;2100`, typed in tonnes below a sheet in kg, is 2.1 t.
  - `# 41;2019-07-01;1;2100`, under `ticket;date;field;tonnes`, is skipped.
- **Two like them aren't named there.** `2019-06-02 12 1 050`, under `date field tonnes note`, is 1 t. A dated
  subtotal, such as `01/06/2019;1;Subtotal;4100` under `data;talhão;ticket;toneladas`, counts as another
  harvest, and turned 82 t/ha into 164. Neither got a warning.
- **A merger that's later undone mixes the yields for good.** Merge 1 and 2, and split them again a year
  later, and both show ≈90.0 for 2019/20, where 120 and 60 were measured.
- **The 21st warning can't be read until an earlier one is gone,** and a true repeat can't be dismissed. After
  20 repeats, a harvest dated 2091 was just "And 1 more."
- **An exact half rounds either way.** 91.005 t/ha is written 91.00. History shows 91.05 as 91.0, but 80.15
  as 80.2.
- **Typing is slow on a very large estate.** Over 20 seasons of redrawn blocks, a key in Harvests took 0.2 s
  with 300 fields and 6,000 harvests, 2 s with 60,000 harvests, and 7 s with 1,000 fields and 80,000.

## 2027-01-09, at 718219a

I drove the released site in Chromium, where the review above hadn't looked. On 100 random estates, the
totals in Areas, 400 lookups in Succession, and each field's measured and apportioned tonnes agreed with a
model of my own. I also tried more headings and notes, a paste that has a picture with it, dead keys, a
dropped file, three time zones, a frozen tab, the Back button, a killed browser, 25,000 bad lines, 3,000
moves, and 1,700 random steps in two tabs. Nothing panicked, no saved record was lost, and no proved rule
failed. I didn't try the four bugs above again, since the code hasn't changed.

Unless it says otherwise, fields 1 and 2 are surveyed at 50 ha on 2019-01-01. None of the inputs below
gave anything to mend or check.

### Bugs, worst first

1. **A heading that says the month comes first is accepted, and its dates are read with the day first.**
   Add the note `2020-05-01 renumber 1 as 2, 2 as 1`, and these harvests:

       Date (mm/dd/yyyy);Field;Tonnes
       06/04/2020;1;6000
       06/04/2020;2;3000

   They were cut on 4 June, after the swap, so field 1 has 120 t/ha and field 2 has 60, as they do with
   `2020-06-04`. Since the page only reads dates with the day first, it could instead refuse the heading, as
   it does "data de plantio". It reads 6 April, and gives each field the other's harvest, as measured.
   Likewise `06/03/2019` lands in 2018/19, in History and both CSVs. A row whose day is over 12 is reported,
   but the rows beside it are still misread.

2. **A row with a cell too few or too many can be read from the wrong column.** README.md says that a row is
   refused if its count of cells shows that they may have slid along. Here the last row has no loads:

       date;field;loads;tonnes;atr
       2019-06-01;1;100;2000;140
       2019-06-02;1;2100;140

   It should be reported, as it is with spaces between the cells: "Expected 5 cells, but found 4." With
   semicolons, tabs or commas, its ATR counts as 140 t, and field 1 has 42.8 t/ha in place of 82.0.
   And under `date;field;driver;loads;tonnes;notes`, the seven cells of `2019-06-02;1;Ana; Rui;105;2100;`
   count as 105 t, though the same row is reported in a sheet with commas.

3. **An area that starts with its decimal comma is read ten or a hundred times too large.** With figures
   like 1.234,5, add `2020-01-01 passar ,5 ha do 1 para 2`. It should move half a hectare, or be refused, as
   `.5 ha` is when the mark is a point. It moves 5 ha, and leaves the fields at 45 and 55 ha.
   `retirar ,25 ha do 1` retires 25 ha, which is half of the field, and `acrescentar ,75 ha ao 2` adds 75.

4. **Quotation marks and dashes are garbled in a file from Windows.** Open a Windows-1252 file that has
   `2019-01-01 medir talhão 1 com 50 ha # “Baixada” – lado sul…` in Field notes. The remark should be as
   written. Its “, ”, – and … become control characters, in the box and in Areas. No figure changes.

### For the owner to decide

- **Extra columns are skipped without a word, even when they change what a row means.** The page never says
  which columns it read.
  - Under `Data;Talhão;Peso líquido;Total (t)`, it takes a running total for the weight. Harvests of 2,000 t
    and 2,000 t on field 1, and then 3,000 t on field 2, gave 120 and 140 t/ha in place of 80 and 60.
  - Under `data;talhão;toneladas;;data 2020;talhão 2020;toneladas 2020`, the second year is left out.
    So is a column of `toneladas 2º corte` beside `toneladas`.
  - Under `Data;Fazenda;Talhão;Toneladas`, two farms' field 1 are added together.
- **One's own harvests can be carried through the invented estate.** On the example, replace only the
  harvests, with `2019-06-01;12;5000`. "This is an example estate" goes, and the tonnes are shared between
  the example's fields 3 and 4.
- **A split between two cuts of one season makes up a difference.** Field 1 gives 2,000 t in June, is halved
  in July, and 1B gives 2,000 t in August. If June's cut was 1A's half, both gave 80 t/ha. History shows
  ≈40.0 and ≈120.0, since a harvest can't say which part of a field it came from.
- **A season in which no field has a record has no column.** With harvests in 2019 and 2022 only, the yields
  file has 2019/20 next to 2022/23, so a chart shows three years' decline as one year's.
- **Ctrl+Z doesn't bring back what an opened file replaced.** The question doesn't say so, or suggest saving
  first, as Clear's does.
- **History's search doesn't find 012,** even if every note and harvest spells the field that way. It finds 12.
