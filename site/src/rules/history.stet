// The result: each of today's fields, with a figure for every season.
import extra/text_order
import ./estate { Estate }
import ./seasons { Portion, Season, Weight }
import ./succession { Area }

// `coverage` is the part of the field, from 0 to 1, that has a record in the season.
pub data Figure { weight: Weight, portions: List<Portion>, coverage: F64 }

// A season in which none of the field's ground has a record has no figure, which isn't the same as
// a figure of zero.
pub data Field { key plot: Size, number: Text, area: Area, figures: Map<Int, Figure> }

pub fn of_fields(estate: Estate, seasons: Map<Int, Season>) -> List<Field> {
  var fields = List<Field>()
  for at, plot in estate.land.plots {
    if plot.ending is none and plot.number is some(number) {
      fields.push(Field { plot: at, number, area: plot.area, figures: Map() })
    }
  }

  for year, season in seasons {
    coverages = coverage_of_plots(estate, season)
    for edit field in fields {
      figure = figure_for(season, field.plot, coverages[field.plot]) else continue
      field.figures[year] = figure
    }
  }

  text_order.sort_by(edit fields, field => field.number)
  fields
}

fn figure_for(season: Season, plot: Size, coverage: F64) -> Figure? {
  spec arrived = season.portions.filter(portion => portion.plot == plot)
  claim (result is none) == arrived.is_empty()
  claim if result is some(figure) {
    figure.weight.measured + figure.weight.apportioned == arrived.sum(portion => portion.kilos)
      and figure.weight.is_estimate == any portion in arrived { portion.is_estimate }
  }

  portions = season.portions.filter(portion => portion.plot == plot)
  if portions.is_empty() { return none }
  Figure { weight: seasons.weigh(portions), portions, coverage }
}

// If half of a merged field lay fallow one year, dividing by all of its hectares would halve its
// yield. So the ground that has a record is carried forward too. It's counted once, however many
// times it was cut.
fn coverage_of_plots(estate: Estate, season: Season) -> List<F64> {
  plots = estate.land.plots
  was_cut = Set.of(season.portions.map(portion => portion.origin))
  var inherited = List.filled(plots.size, 0), covered = List.filled(plots.size, 0.0)
  var coverages = List<F64>()
  for at, plot in plots {
    ground = inherited[at] + estate.origin_of(at).new_ground
    coverage = if was_cut.has(at) { 1.0 } else { covered[at] / F64(ground) }
    coverages.push(coverage)
    for heir in plot.heirs() {
      inherited[heir.plot] += heir.area
      covered[heir.plot] += coverage * F64(heir.area)
    }
  }

  coverages
}

pub fn Figure.is_partial(self) -> Bool { @coverage < 1.0 }

pub fn tonnes_per_hectare(kilos: Int, square_metres: F64) -> F64 {
  F64(kilos) * 10.0 / square_metres
}

// In tonnes for each hectare that has a record.
pub fn Field.yield_of(self, figure: Figure) -> F64 {
  tonnes_per_hectare(figure.weight.total(), F64(@area) * figure.coverage)
}

// Each season counts for as many hectares as it has records of.
pub fn Field.mean_yield(self) -> F64? {
  if @figures.is_empty() { return none }
  var coverage = 0.0
  for _, figure in @figures { coverage += figure.coverage }
  tonnes_per_hectare(@weight().total(), F64(@area) * coverage)
}

// All the seasons together.
pub fn Field.weight(self) -> Weight {
  seasons.weigh(@figures.values().flat_map(figure => figure.portions))
}
