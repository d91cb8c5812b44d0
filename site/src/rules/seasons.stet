// Converts every harvest to today's boundaries, season by season.
import time { Date, Month }
import ./carrying { Carried, descends_from, is_shared_by_area, meets_split }
import ./harvests { Harvest }
import ./succession { Succession }

// The kilograms of one harvest that came to rest on `plot`. `origin` is where they were cut.
pub data Portion { harvest: Harvest, origin: Size, plot: Size, kilos: Int, is_estimate: Bool }

// A harvest is held back if no field had its number on its date.
pub data Season { portions: List<Portion> = [], held_back: List<Harvest> = [] }

// A season is known by the year that it starts in.
pub fn season_of(day: Date, first_month: Month) -> Int {
  claim result * 12 + first_month <= day.year * 12 + day.month < (result + 1) * 12 + first_month

  if day.month >= first_month { day.year } else { Int(day.year) - 1 }
}

// As in "2021/22", or "2021" if seasons are calendar years.
pub fn label(year: Int, first_month: Month) -> Text {
  if first_month == 1 { "{year}" } else { "{year}/{((year + 1) % 100).zero_pad(2)}" }
}

pub spec fn kilos_in(season: Season) -> Int {
  season.portions.sum(portion => portion.kilos) + season.held_back.sum(harvest => harvest.kilos)
}

spec fn converted(seasons: Map<Int, Season>, year: Int) -> Int {
  if seasons.get(year) is some(season) { kilos_in(season) } else { 0 }
}

pub spec fn recorded(harvests: [Harvest], year: Int, first_month: Month) -> Int {
  harvests.sum(it => if season_of(it.day, first_month) == year { it.kilos } else { 0 })
}

// The kilograms that a season has of one record, whether they're carried or held back.
spec fn kilos_from(record: Harvest, season: Season) -> Int {
  season.portions.sum(it => if it.harvest == record { it.kilos } else { 0 })
    + kilos_of(record, season.held_back)
}

spec fn kilos_of(record: Harvest, harvests: [Harvest]) -> Int {
  harvests.sum(it => if it == record { it.kilos } else { 0 })
}

spec fn converted_from(record: Harvest, seasons: Map<Int, Season>, first_month: Month) -> Int {
  season = seasons.get(season_of(record.day, first_month)) else return 0
  kilos_from(record, season)
}

// The portion came from the ground that had its record's number on its record's date, and it's an
// estimate just if that ground went through a split.
spec fn is_true_to(land: Succession, portion: Portion) -> Bool {
  portion.origin < land.plots.size
    and land.plots[portion.origin].goes_by(portion.harvest.number, portion.harvest.day)
    and descends_from(land, portion.plot, portion.origin)
    and land.plots[portion.plot].ending is none
    and portion.is_estimate == meets_split(land, portion.origin)
    and (portion.is_estimate or portion.kilos == portion.harvest.kilos)
    and portion.kilos >= 0
}

// The portion is what its plot gets when the harvest is shared by area at every split.
spec fn is_its_share(land: Succession, portion: Portion) -> Bool {
  opaque
  any carried: Carried {
    is_shared_by_area(land, portion.origin, portion.harvest.kilos, carried)
      and carried.shares.get(portion.plot) == portion.kilos
  }
}

pub spec fn is_sound(land: Succession, season: Season) -> Bool {
  (every portion in season.portions { is_true_to(land, portion) })
    and every harvest in season.held_back {
      every plot in land.plots { not plot.goes_by(harvest.number, harvest.day) }
    }
}

pub fn convert(land: Succession, harvests: [Harvest], first_month: Month) -> Map<Int, Season> {
  // Each season has exactly the kilograms that were recorded in it.
  claim every year: Int {
    converted(result, year) == recorded(harvests, year, first_month)
  }

  claim every _, season in result { is_sound(land, season) }

  // Each share is of the right size, and in its own record's season.
  claim every year, season in result {
    every portion in season.portions {
      is_its_share(land, portion) and season_of(portion.harvest.day, first_month) == year
    }
  }

  // No record is altered or made up on the way.
  claim every _, season in result {
    (every portion in season.portions { harvests.has(portion.harvest) })
      and every harvest in season.held_back { harvests.has(harvest) }
  }

  // Nor is one dropped, and made up for by counting another twice.
  claim every record: Harvest {
    converted_from(record, result, first_month) == kilos_of(record, harvests)
  }

  var seasons = Map<Int, Season>()
  for at, harvest in harvests {
    invariant every year: Int {
      converted(seasons, year) == recorded(harvests[..at], year, first_month)
    }

    invariant every record: Harvest {
      converted_from(record, seasons, first_month) == kilos_of(record, harvests[..at])
    }

    seasons.get_or_insert(season_of(harvest.day, first_month), Season {}).add(land, harvest)
  }

  seasons
}

fn Season.add(edit self, land: Succession, harvest: Harvest) {
  claim kilos_in(self) == kilos_in(old self) + harvest.kilos
  claim if is_sound(land, old self) { is_sound(land, self) }
  claim every portion in @portions {
    (portion.harvest == harvest and is_its_share(land, portion)) or (old @portions).has(portion)
  }

  claim every held in @held_back { held == harvest or (old @held_back).has(held) }
  claim every record: Harvest {
    kilos_from(record, self)
      == kilos_from(record, old self) + if record == harvest { harvest.kilos } else { 0 }
  }

  origin = land.plot_on(harvest.number, harvest.day) else {
    @held_back.push(harvest)
    return
  }

  carried = carrying.carry(land, origin, harvest.kilos)
  for plot, kilos in carried.shares {
    @portions.push(Portion { harvest, origin, plot, kilos, is_estimate: carried.is_estimate })
  }
}

// A figure as it's shown. It can be an estimate even if the share that it got was no kilograms.
pub data Weight { measured: Int, apportioned: Int, is_estimate: Bool }

pub fn Weight.total(self) -> Int { @measured + @apportioned }

// The figure is the sum of these shares, and it's an estimate if any of them is.
pub spec fn is_weight_of(weight: Weight, portions: [Portion]) -> Bool {
  weight.measured + weight.apportioned == portions.sum(portion => portion.kilos)
    and weight.measured == portions.filter(it => not it.is_estimate).sum(it => it.kilos)
    and weight.is_estimate == any portion in portions { portion.is_estimate }
}

pub fn weigh(portions: [Portion]) -> Weight {
  claim is_weight_of(result, portions)

  var weight = Weight { measured: 0, apportioned: 0, is_estimate: false }
  for portion in portions {
    if portion.is_estimate {
      weight.apportioned += portion.kilos
      weight.is_estimate = true
    } else {
      weight.measured += portion.kilos
    }
  }

  weight
}

// Where a season's kilograms are now.
pub data Balance { on_fields: Weight, retired: Weight, held_back: Int }

pub fn Balance.total(self) -> Int { @on_fields.total() + @retired.total() + @held_back }

pub spec fn is_on_retired_land(land: Succession, portion: Portion) -> Bool {
  land.plots.get(portion.plot) is some(plot) and plot.number is none
}

pub fn Season.balance(self, land: Succession) -> Balance {
  claim result.on_fields.measured
      + result.on_fields.apportioned
      + result.retired.measured
      + result.retired.apportioned
      + result.held_back
    == kilos_in(self)
  claim is_weight_of(result.on_fields, @portions.filter(it => not is_on_retired_land(land, it)))
  claim is_weight_of(result.retired, @portions.filter(it => is_on_retired_land(land, it)))
  claim result.held_back == @held_back.sum(harvest => harvest.kilos)

  var on_fields = List<Portion>(), retired = List<Portion>()
  for at, portion in @portions {
    invariant on_fields == @portions[..at].filter(it => not is_on_retired_land(land, it))
    invariant retired == @portions[..at].filter(it => is_on_retired_land(land, it))

    if land.plots[portion.plot].is_retired() {
      retired.push(portion)
    } else {
      on_fields.push(portion)
    }
  }

  Balance {
    on_fields: weigh(on_fields),
    retired: weigh(retired),
    held_back: @held_back.sum(harvest => harvest.kilos),
  }
}
