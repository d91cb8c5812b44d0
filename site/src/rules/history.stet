// The result: each of today's fields, with a figure for every season.
import extra/text_order
import ./estate { Estate }
import ./seasons { Portion, Season, Weight, is_on_retired_land, is_sound, is_weight_of, kilos_in }
import ./succession { Area, Succession }

// `coverage` is the part of the field, from 0 to 1, that has a record in the season.
pub data Figure { weight: Weight, portions: List<Portion>, coverage: F64 }

// A season in which none of the field's ground has a record has no figure, which isn't the same as
// a figure of zero.
pub data Field { key plot: Size, number: Text, area: Area, figures: Map<Int, Figure> }

// The field is one of today's, and its figures are the shares that came to rest on it.
spec fn is_history(field: Field, land: Succession, seasons: Map<Int, Season>) -> Bool {
  land.plots.get(field.plot) is some(plot)
    and plot.ending is none
    and plot.number == field.number
    and plot.area == field.area
    and has_figures(field.figures, field.plot, seasons)
}

spec fn has_figures(figures: Map<Int, Figure>, plot: Size, seasons: Map<Int, Season>) -> Bool {
  (every year, _ in figures { seasons.has(year) })
    and every year, season in seasons { is_figure(figures.get(year), season, plot) }
}

spec fn is_figure(found: Figure?, season: Season, plot: Size) -> Bool {
  arrived = season.portions.filter(portion => portion.plot == plot)
  figure = found else return arrived.is_empty()
  not arrived.is_empty() and figure.portions == arrived and is_weight_of(figure.weight, arrived)
}

pub spec fn kilos_of(field: Field, year: Int) -> Int {
  if field.figures.get(year) is some(it) { it.weight.measured + it.weight.apportioned } else { 0 }
}

// With retired land and what's held back, the fields' figures come to the whole season.
pub spec fn adds_up(fields: [Field], land: Succession, year: Int, season: Season) -> Bool {
  fields.sum(field => kilos_of(field, year))
      + season.portions.filter(it => is_on_retired_land(land, it)).sum(portion => portion.kilos)
      + season.held_back.sum(harvest => harvest.kilos)
    == kilos_in(season)
}

// The kilograms on those of the first `count` plots that aren't retired.
spec fn kilos_on_first(count: Int, land: Succession, season: Season) -> Int {
  season.portions.sum(it => if it.plot < count and not is_on_retired_land(land, it) {
    it.kilos
  } else {
    0
  })
}

proof fn one_more_plot(at: Size, land: Succession, season: Season) {
  require at < land.plots.size and is_sound(land, season)

  spec arrived = season.portions.filter(portion => portion.plot == at).sum(portion => portion.kilos)
  claim kilos_on_first(at + 1, land, season)
    == kilos_on_first(at, land, season) + if land.plots[at].is_current() { arrived } else { 0 }
}

proof fn all_plots(fields: [Field], land: Succession, year: Int, season: Season) {
  require is_sound(land, season)
  require fields.sum(field => kilos_of(field, year))
    == kilos_on_first(land.plots.size, land, season)
  claim adds_up(fields, land, year, season)

  prove every portion in season.portions { portion.plot < land.plots.size }
}

pub fn of_fields(estate: Estate, seasons: Map<Int, Season>) -> List<Field> {
  // It has each of today's fields once, and nothing else.
  claim every at, plot in estate.land.plots {
    result.count(field => field.plot == at)
      == if plot.ending is none and plot.number is not none { 1 } else { 0 }
  }

  claim every field in result { is_history(field, estate.land, seasons) }
  claim every year, season in seasons {
    if is_sound(estate.land, season) { adds_up(result, estate.land, year, season) }
  }

  coverages = Map.of(seasons.keys(), year => (year, coverage_of_plots(estate, seasons[year])))
  var fields = List<Field>()
  for at, plot in estate.land.plots {
    invariant every other, it in estate.land.plots {
      fields.count(field => field.plot == other)
        == if other < at and it.is_current() { 1 } else { 0 }
    }

    invariant every field in fields { is_history(field, estate.land, seasons) }
    invariant every year, season in seasons {
      if is_sound(estate.land, season) {
        fields.sum(field => kilos_of(field, year)) == kilos_on_first(at, estate.land, season)
      }
    }

    if plot.ending is none and plot.number is some(number) {
      figures = figures_for(at, seasons, coverages)
      fields.push(Field { plot: at, number, area: plot.area, figures })
    }

    prove every year, season in seasons {
      if is_sound(estate.land, season) {
        fields.sum(field => kilos_of(field, year)) == kilos_on_first(at + 1, estate.land, season)
      }
    } by {
      one_more_plot(at, estate.land, season)
    }
  }

  prove every year, season in seasons {
    if is_sound(estate.land, season) { adds_up(fields, estate.land, year, season) }
  } by {
    all_plots(fields, estate.land, year, season)
  }

  in_order_of_number(fields)
}

fn in_order_of_number(take fields: List<Field>) -> List<Field> {
  claim every year: Int {
    result.sum(it => kilos_of(it, year)) == (old fields).sum(it => kilos_of(it, year))
  }

  claim is_permutation(result, old fields)

  text_order.sort_by(edit fields, field => field.number)
  fields
}

fn figures_for(
  plot: Size,
  seasons: Map<Int, Season>,
  coverages: Map<Int, List<F64>>,
) -> Map<Int, Figure> {
  claim has_figures(result, plot, seasons)

  var figures = Map<Int, Figure>()
  for year, season in seasons {
    invariant every other, _ in figures { seasons.has(other) and not _rest.has(other) }

    figure = figure_for(season, plot, coverages[year][plot]) else continue
    figures[year] = figure
  }

  figures
}

fn figure_for(season: Season, plot: Size, coverage: F64) -> Figure? {
  claim is_figure(result, season, plot)

  portions = season.portions.filter(portion => portion.plot == plot)
  if portions.is_empty() { return none }
  Figure { weight: seasons.weigh(portions), portions, coverage }
}

// If half of a merged field lay fallow one year, dividing by all of its hectares would halve its
// yield. So the ground that has a record is carried forward too. It's counted once, however many
// times it was cut.
fn coverage_of_plots(estate: Estate, season: Season) -> List<F64> {
  plots = estate.land.plots
  was_cut = Set.of(season.portions.map(portion => portion.origin))
  var inherited = List.filled(plots.size, 0), covered = List.filled(plots.size, 0.0)
  var coverages = List<F64>()
  for at, plot in plots {
    ground = inherited[at] + estate.new_ground_in(at)
    coverage = if was_cut.has(at) { 1.0 } else { covered[at] / F64(ground) }
    coverages.push(coverage)
    for heir in plot.heirs() {
      inherited[heir.plot] += heir.area
      covered[heir.plot] += coverage * F64(heir.area)
    }
  }

  coverages
}

pub fn Figure.is_partial(self) -> Bool { @coverage < 1.0 }

pub fn tonnes_per_hectare(kilos: Int, square_metres: F64) -> F64 {
  F64(kilos) * 10.0 / square_metres
}

// In tonnes for each hectare that has a record.
pub fn Field.yield_of(self, figure: Figure) -> F64 {
  tonnes_per_hectare(figure.weight.total(), F64(@area) * figure.coverage)
}

// Each season counts for as many hectares as it has records of.
pub fn Field.mean_yield(self) -> F64? {
  if @figures.is_empty() { return none }
  var coverage = 0.0
  for _, figure in @figures { coverage += figure.coverage }
  tonnes_per_hectare(@weight().total(), F64(@area) * coverage)
}

// All the seasons together.
pub fn Field.weight(self) -> Weight {
  claim is_weight_of(result, @figures.values().flat_map(figure => figure.portions))

  // A total is never called measured if any season's share in it went through a split.
  claim every figure in @figures.values() {
    every portion in figure.portions { result.is_estimate or not portion.is_estimate }
  }

  seasons.weigh(@figures.values().flat_map(figure => figure.portions))
}

// One estimated share makes an estimate of its field's figure, and of its total over the seasons.
pub proof fn keeps_estimate(field: Field, land: Succession, seasons: Map<Int, Season>, year: Int) {
  require is_history(field, land, seasons) and seasons.has(year)
  claim if seasons[year].portions.any(it => it.plot == field.plot and it.is_estimate) {
    field.figures.get(year) is some(figure)
      and figure.weight.is_estimate
      and field.weight().is_estimate
  }
}
