// Carries one harvest forward, from the plot that it was cut on to the ground as it's drawn today.
import decimal
import ./succession { Heir, Succession }

// The kilograms that reached each plot.
pub data Carried { shares: Map<Size, Int>, is_estimate: Bool }

// Whether a plot's ground was ever divided, then or later.
pub spec fn meets_split(land: Succession, plot: Int) -> Bool {
  decreases land.plots.size - plot

  if not (0 <= plot < land.plots.size) { return false }
  heirs = land.plots[plot].heirs()
  heirs.size > 1 or (heirs.size == 1 and meets_split(land, heirs[0].plot))
}

// Whether any of the ancestor's ground is in the plot.
pub spec fn descends_from(land: Succession, plot: Int, ancestor: Int) -> Bool {
  decreases plot

  if not (0 <= plot < land.plots.size) { return false }
  plot == ancestor or any parent in 0..plot {
    land.plots[parent].heirs().any(heir => heir.plot == plot)
      and descends_from(land, parent, ancestor)
  }
}

pub fn carry(land: Succession, start: Size, kilos: Int) -> Carried {
  require start < land.plots.size and kilos >= 0

  // Every kilogram arrives, on a plot that still stands and has some of the ground it grew on.
  claim result.shares.values().sum() == kilos
  claim every plot, share in result.shares {
    share >= 0 and descends_from(land, plot, start) and land.plots[plot].ending is none
  }

  claim result.is_estimate == meets_split(land, start)

  // Nobody is told that a part of a harvest was measured.
  claim result.is_estimate or every _, share in result.shares { share == kilos }

  plot = last_whole(land, start)
  var shares = Map<Size, Int>()
  shares[plot] = kilos
  while earliest_ended(land, shares) is some(ended) {
    // Each pass only moves kilograms from a plot to its heirs, which is why none is lost.
    invariant shares.values().sum() == kilos
    invariant every at, share in shares { share >= 0 and descends_from(land, at, start) }
    invariant land.plots[plot].ending is not none
      or every at, share in shares { at == plot and share == kilos }

    pass_on(land, ended, edit shares)
  }

  Carried { shares, is_estimate: land.plots[plot].ending is not none }
}

// Follows a plot through renumberings and mergers, as far as today or its first split.
fn last_whole(land: Succession, start: Size) -> Size {
  require start < land.plots.size
  claim result < land.plots.size and descends_from(land, result, start)
  claim meets_split(land, start) == (land.plots[result].ending is not none)

  var plot = start
  while land.plots[plot].heirs() is [only] { plot = only.plot }

  plot
}

// Taking the earliest first lets all of a plot's kilograms gather, so they're only rounded once.
fn earliest_ended(land: Succession, shares: Map<Size, Int>) -> Size? {
  shares.keys().filter(plot => land.plots[plot].ending is not none).min()
}

fn pass_on(land: Succession, plot: Size, edit shares: Map<Size, Int>) {
  proved require plot < land.plots.size and every _, share in shares { share >= 0 }
  spec heirs_of_plot = land.plots[plot].heirs()
  claim shares.values().sum() == (old shares).values().sum()
  claim every at, share in shares {
    share >= 0 and ((old shares).has(at) or heirs_of_plot.any(heir => heir.plot == at))
  }

  heirs = land.plots[plot].heirs()
  kilos = shares.swap_remove(plot) else panic("only a plot that has a share passes it on")
  parts = apportion(kilos, heirs)
  for at, part in parts {
    invariant shares.values().sum() == (old shares).values().sum() - kilos + parts[..at].sum()
    invariant every other, share in shares {
      share >= 0 and ((old shares).has(other) or heirs.any(heir => heir.plot == other))
    }

    shares.get_or_insert(heirs[at].plot, 0) += part
  }
}

// The kilograms that rounding leaves over go to the heirs with the largest remainders.
fn apportion(kilos: Int, heirs: [Heir]) -> List<Int> {
  require kilos >= 0 and heirs.size > 0
  spec whole = heirs.sum(heir => heir.area)
  claim result.size == heirs.size and result.sum() == kilos

  // Each share is less than a kilogram from its exact proportion.
  claim every at, share in result {
    share >= 0 and (share * whole - kilos * heirs[at].area).abs() < whole
  }

  decimal.split_by_weights(kilos, heirs.map(heir => Int(heir.area)))
    else panic("an heir has some area")
}
