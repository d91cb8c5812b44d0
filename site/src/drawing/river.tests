import ../rules/helpers { estate_from }
import ./paths

fn river_of(notes: [Str]) -> River {
  estate = estate_from(["2015-01-01 survey 1 at 100 ha", "2015-01-01 survey 2 at 50 ha"] + notes)
  lay_out(estate, Kinship(estate.land), estate.land.plots_where(_ => true), 1140.0)
}

fn band_of(river: River, plot: Size) -> Band {
  river.bands.first_where(band => band.plot == plot) else panic("every plot has a band")
}

test "a band runs from its plot's first day to its last, as thick as its area" {
  river = river_of(["2020-01-01 retire 25 ha from 1", "2021-01-01 renumber 2 as 3"])
  expect river.days.map(day => day.year) == [2015, 2020, 2021]
  expect river.bands.sorted_by(band => band.plot).map(band => (band.first, band.tops.size))
    == [(0, 1), (0, 2), (1, 2), (1, 2), (2, 1)]
  expect band_of(river, 0).thickness == 50.0 and band_of(river, 3).thickness == 12.5
}

test "ribbons share out the band that they leave" {
  river = river_of(["2020-01-01 move 25 ha from 1 to 2"])
  [kept, moved] = river.ribbons.filter(ribbon => ribbon.from == 0) else panic("there are two")
  expect (kept.start.thickness, moved.start.thickness) == (30.0, 10.0)
  expect moved.start.top == band_of(river, 0).tops[0] + 30.0
  expect (moved.to, moved.end.top) == (3, band_of(river, 3).tops[0])
}

test "a plot that lasted less than a day still gets a column" {
  river = river_of(["2020-01-01 renumber 1 as 3", "2020-01-01 renumber 3 as 4"])
  expect river.days.size == 3 and river.bands.all(band => band.tops.size > 0)
}

test "bands never overlap, in a whole estate or in one plot's ancestry" (
  moves: List<(Bool, Bool, u8)>,
) {
  var notes: List<Text> = ["2015-01-01 survey 1 at 900 ha", "2015-01-01 survey 2 at 900 ha"]
  for (is_retired, is_back, year) in moves {
    (from, to) = if is_back { (2, 1) } else { (1, 2) }
    change = if is_retired { "retire 1 ha from {from}" } else { "move 1 ha from {from} to {to}" }
    notes.push("{2015 + Int(year) % 4}-01-01 {change}")
  }

  estate = estate_from(notes.map(note => note[..]))
  kinship = Kinship(estate.land)
  last = estate.land.plots.size - 1
  for plots in [estate.land.plots_where(_ => true), kinship.ancestors(last)] {
    river = lay_out(estate, kinship, plots, 1140.0)
    expect river.bands.map(band => band.plot).sorted() == plots
    for column in 0..river.days.size { check_column(river, column) }
  }
}

fn check_column(river: River, column: Int) {
  spans = river.bands.filter_map(band => Span {
    top: try band.tops.get(column - band.first),
    thickness: band.thickness,
  })

  var bottom = header_height - 0.001
  for span in spans.sorted_by(it => it.top) {
    expect span.top >= bottom
    bottom = span.top + span.thickness
  }

  expect bottom <= river.height
}

test "a band and its ribbon are outlined edge to edge" {
  river = river_of(["2020-01-01 merge 1, 2 into 3"])
  expect paths.of_band(river, band_of(river, 0))
    == "M0.0,30.0C273.0,30.0 273.0,30.0 546.0,30.0L546.0,60.0C273.0,60.0 273.0,60.0 0.0,60.0Z"
  expect paths.of_ribbon(river, river.ribbons[0])
    == "M546.0,30.0C570.0,30.0 570.0,33.5 594.0,33.5L594.0,63.5C570.0,63.5 570.0,60.0 546.0,60.0Z"
}

test "a redrawing takes one column, where its pieces fill each new band from top to bottom" {
  lines = [
    "10 ha from 1 to 2",
    "15 ha from 1 to 2",
    "rest from 1 to 1",
    "rest from 2 to 2",
    "25 ha from outside to 2",
  ]
  river = river_of([lines.map(line => "2020-01-01 redraw {line}").join("\n")])
  expect river.days.size == 2 and river.bands.size == 4
  expect river.ribbons.map(ribbon => (ribbon.from, ribbon.to)) == [(0, 2), (0, 3), (1, 3)]
  band = band_of(river, 3)
  ends = river.ribbons[1..].map(ribbon => ribbon.end) + river.inflows.map(inflow => inflow.end)
  quarters = ends.map(
    end => [end.top - band.tops[0], end.thickness]
      .map(it => (it * 4.0 / band.thickness).to_fixed(3))
      .join("+")
  )
  expect quarters == ["0.000+1.000", "1.000+2.000", "3.000+1.000"]
}

test "only a redrawing's new ground is drawn flowing in" {
  expect river_of(["2020-01-01 add 5 ha to 1"]).inflows.is_empty()
}
