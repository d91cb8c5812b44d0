// Lays out the succession as a river. Time runs to the right, in a column for each day on which
// boundaries changed, and each plot is a band that's as thick as its area.
import time { Date }
import ../rules/estate { Estate }
import ../rules/kinship { Kinship }

// These are in the drawing's own units, which are about a pixel.
pub const header_height = 30.0
const least_column_width = 130.0
const bend_width = 48.0
const usual_thickness = 30.0
const least_lane = 15.0
const gap = 7.0
const family_gap = 16.0

// A band's top edge in each of its columns, from `first` on.
pub data Band { key plot: Size, first: Size, tops: List<F64>, thickness: F64 }

// The ground that passes from one band to another, where a column begins.
pub data Ribbon { from: Size, to: Size, column: Size, start: Span, end: Span }

// A redrawing's piece of new ground, which comes from no band.
pub data Inflow { key to: Size, column: Size, end: Span }

pub data Span { top: F64, thickness: F64 }

// `room` is the width to fill. A river that needs more is drawn wider, and then scaled down.
pub data River {
  days: List<Date>,
  bands: List<Band>,
  ribbons: List<Ribbon>,
  inflows: List<Inflow>,
  room: F64,
  height: F64,
}

pub fn River.column_width(self) -> F64 {
  max(least_column_width, (@room + bend_width) / F64(max(@days.size, 1)))
}

// A column begins with a bend, where bands shift and ground changes hands, and then runs straight.
pub fn River.bend_at(self, column: Int) -> F64 { @straight_at(column) - bend_width }

pub fn River.straight_at(self, column: Int) -> F64 { F64(column) * @column_width() }

pub fn River.width(self) -> F64 { @bend_at(max(@days.size, 1)) }

// `plots` has to include all the ancestors of each plot that's in it.
pub fn lay_out(estate: Estate, kinship: Kinship, plots: [Size], room: F64) -> River {
  (days, firsts) = columns_of(estate, Set.of(plots))
  total_area = plots.sum(plot => estate.land.plots[plot].area)
  scale = usual_thickness * F64(plots.size) / F64(max(total_area, 1))

  var bands = Map<Size, Band>(), top = header_height
  for plot in plots {
    if bands.has(plot) { continue }
    family =
      kinship.family(plot).filter(it => firsts.has(it)).sorted_by(it => kinship.main_line(it))
    for member in family {
      thickness = F64(estate.land.plots[member].area) * scale
      bands[member] = Band { plot: member, first: firsts[member], tops: [], thickness }
    }

    columns =
      List.filled_by(days.size, at => family.filter(it => stands_in(estate, firsts, it, at)))
    top += stack(edit bands, columns, top) + family_gap
  }

  River {
    days,
    bands: bands.values(),
    ribbons: ribbons_between(estate, kinship, bands),
    inflows: bands.values().filter_map(band => inflow_of(estate, band)),
    room,
    height: top,
  }
}

// Returns each column's day, and the column in which each plot begins. A day needs a second column
// if a plot was both drawn and redrawn on it.
fn columns_of(estate: Estate, plots: Set<Size>) -> (List<Date>, Map<Size, Size>) {
  var days = List<Date>(), firsts = Map<Size, Size>()
  for step in estate.steps {
    drawn = step.drawn.filter(plot => plots.has(plot))
    if drawn.is_empty() { continue }
    is_crowded = step.ended.any(plot => firsts.get(plot) == days.size - 1)
    if days.last() != step.note.day or is_crowded { days.push(step.note.day) }
    for plot in drawn { firsts[plot] = days.size - 1 }
  }

  (days, firsts)
}

fn stands_in(estate: Estate, firsts: Map<Size, Size>, plot: Size, column: Int) -> Bool {
  if column < firsts[plot] { return false }
  estate.land.plots[plot].heirs().all(heir => column < (firsts.get(heir.plot) else column + 1))
}

// Stacks one family's bands in each column, centred on a strip of its own. Returns its height.
fn stack(edit bands: Map<Size, Band>, columns: [List<Size>], strip_top: F64) -> F64 {
  heights = columns.map(column => column.sum(plot => lane_of(bands[plot]) + gap) - gap)
  tallest = heights.max_by(height => height) else 0.0
  for at, column in columns {
    var top = strip_top + (tallest - heights[at]) / 2.0
    for plot in column {
      edit band = bands[plot]
      band.tops.push(top + (lane_of(band) - band.thickness) / 2.0)
      top += lane_of(band) + gap
    }
  }

  tallest
}

// A thin band still needs room for its label.
fn lane_of(band: Band) -> F64 { max(band.thickness, least_lane) }

// A band's end is shared out among its ribbons from the top down, so that they don't cross.
fn ribbons_between(estate: Estate, kinship: Kinship, bands: Map<Size, Band>) -> List<Ribbon> {
  var ribbons = List<Ribbon>(), given = Map<Size, F64>()
  for band in bands.values().sorted_by(it => it.tops[0]) {
    parents = kinship.parents[band.plot].sorted_by(parent => bands[parent.plot].last_top())
    ground = parents.sum(parent => parent.area) + estate.new_ground_in(band.plot)
    var top = band.tops[0]
    for parent in parents {
      giver = bands[parent.plot]
      whole = estate.land.plots[parent.plot].heirs().sum(heir => heir.area)
      edit offset = given.get_or_insert(parent.plot, 0.0)
      start = Span { top: giver.last_top() + offset, thickness: share(giver, parent.area, whole) }
      end = Span { top, thickness: share(band, parent.area, ground) }
      ribbons.push(Ribbon { from: parent.plot, to: band.plot, column: band.first, start, end })
      offset += start.thickness
      top += end.thickness
    }
  }

  ribbons
}

// It fills the room that the ribbons leave at the foot of the band.
fn inflow_of(estate: Estate, band: Band) -> Inflow? {
  new_ground = estate.new_ground_in(band.plot)
  if new_ground == 0 or estate.origin_of(band.plot).note.change is not :redraw(_) { return none }
  thickness = share(band, new_ground, estate.land.plots[band.plot].area)
  end = Span { top: band.tops[0] + band.thickness - thickness, thickness }
  Inflow { to: band.plot, column: band.first, end }
}

pub fn Band.last_top(self) -> F64 { @tops[@tops.size - 1] }

fn share(band: Band, part: Int, whole: Int) -> F64 { band.thickness * F64(part) / F64(whole) }
