# Reviews

## 2027-01-09, at 864944c

I built the site and drove it in Chromium. 400 random estates, with every kind of note, agreed with a
model of my own on both CSVs' areas, tonnes, yields, means, empty cells and estimate marks. Every season
balanced, and every stage opened. By hand I tried odd sheets and field numbers, the years 0 and 9999,
the same lines and files twice, undo, two tabs, saving and reopening, full and damaged storage, a 320 px
screen, and up to 1,000 fields with 80,000 harvests. No proved rule failed. I had no spreadsheet to
open the files in.

### Bugs, worst first

1. **A sheet with spaces between its cells can be read from the wrong column, with no warning.** The note
   is `2019-01-01 survey 12 at 10 ha`, and the harvests are these, as if copied from a mill's PDF:

       Data Talhão Peso (t) ATR Variedade
       01/06/2019 12 420 138.5 CTC 4
       02/06/2019 12 380 141.5 CTC 4

   Field 12 should have 800 t, at 80.0 t/ha, as it does with tabs between the cells. Or else the rows
   should be reported, since README.md says that a row is either read at its weight or reported. The page
   adds up the ATR column instead. History and both CSVs give 28 t/ha, from 280 t "measured", and
   there's nothing to mend or check. Likewise `date field net tonnes gross driver`, above
   `2019-06-01 12 800 1100 Ana Lima`, gives 1,100 t and not 800.

2. **The page can refuse to open a copy that it saved.** Open a Latin-1 CSV of 1,961,335 bytes in Harvests.
   Mine had a heading and 27,000 rows like
   `100000;01/06/2019;1;30.000;João da Conceição Araújo;ABC1D23;cana crua`. Press Save, then Clear, whose
   question says "To keep a copy, save both boxes first". Discard, and open the saved harvests.txt.
   The records should come back, since the page has just held them. But the saved file has 2,042,338 bytes,
   the page says "That's more than 2 MB.", and the box stays empty. The same happens with 30,000 such rows
   that were pasted, and had outlasted a reload. The file is whole, so its text can still be pasted in.

3. **Neither CSV guards a field that looks like a month and a number.** Survey `MAR12`, `12-MAR` and `SET-12`,
   give them a harvest, and download. TICKET.md and README.md say that a ' goes before a field that a
   spreadsheet would alter, and `stet doc csv.Writer.for_people` says that MAR12 is read as a date.
   All three are written bare, with either decimal mark, though `3-07` and `1E5` get the '.

4. **History can stay filtered by a search box that's gone.** Survey fields 1 to 26, add a harvest, and search
   History for 12. In another tab, add `2020-01-01 merge 25, 26 into 25`. The first tab should show all
   25 fields, or else the search that hides them. It shows only field 12, with no search box and no count
   of rows.

### For the owner to decide

I saw each of these. Unless it says otherwise, fields 1 and 2 have 50 ha each, and gave 6,000 t and 3,000 t
in 2019/20.

- **A note that's entered twice is followed twice, with no warning.** Only a repeated harvest gets one. Two
  copies of `2020-02-01 renumber 1 as 2, 2 as 1` undo each other, so each field shows the other's history,
  as measured. Two copies of a `move`, an `add`, a partial `retire`, or a `redraw` line whose field has a
  `rest`, double its hectares.
- **The yields file doesn't show when a yield comes from a sliver of the field.** If field 2 has no record
  in 2019/20, `move 0.1 ha from 1 to 2` gives it 120.00, marked only as an estimate. If 1 ha that gave 150 t
  is merged with 99 ha that have no record, the yield and the mean are 150.00 with no mark at all, and would
  top a ranking. History puts a * on the season, though not on the mean.
- **The gaps that README.md names lose tonnes without a word,** if the field has another harvest that season.
  Beside a good row of 2,000 t, each of these left field 1 at about 40 t/ha, where it should have over 80:
  - `2019-07-01,1,3,850`, under `date,field,tonnes,notes`, is 3 t.
  - `2019-07-01;1;2.100`, when the decimal mark is a point, is 2.1 t.
  - `2019-07-01;1;2100`, typed in tonnes below a sheet in kg, is 2.1 t.
  - `# 41;2019-07-01;1;2100`, under `ticket;date;field;tonnes`, is skipped.
- **Two like them aren't named there.** `2019-06-02 12 1 050`, under `date field tonnes note`, is 1 t. A dated
  subtotal, such as `01/06/2019;1;Subtotal;4100` under `data;talhão;ticket;toneladas`, counts as another
  harvest, and turned 82 t/ha into 164. Neither got a warning.
- **A merger that's later undone mixes the yields for good.** Merge 1 and 2, and split them again a year
  later, and both show ≈90.0 for 2019/20, where 120 and 60 were measured.
- **The 21st warning can't be read until an earlier one is gone,** and a true repeat can't be dismissed. After
  20 repeats, a harvest dated 2091 was just "And 1 more."
- **An exact half rounds either way.** 91.005 t/ha is written 91.00. History shows 91.05 as 91.0, but 80.15
  as 80.2.
- **Typing is slow on a very large estate.** Over 20 seasons of redrawn blocks, a key in Harvests took 0.2 s
  with 300 fields and 6,000 harvests, 2 s with 60,000 harvests, and 7 s with 1,000 fields and 80,000.
