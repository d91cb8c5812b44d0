// Carries one harvest forward, from the plot that it was cut on to the ground as it's drawn today.
import decimal
import ./succession { Heir, Succession }

// What a plot passed on: one part for each of its heirs.
pub data Handover { plot: Size, parts: List<Int> }

// The kilograms that reached each plot, and how they got there.
pub data Carried { shares: Map<Size, Int>, is_estimate: Bool, handovers: ProofOnly<List<Handover>> }

// Whether a plot's ground was ever divided, then or later.
pub spec fn meets_split(land: Succession, plot: Int) -> Bool {
  decreases land.plots.size - plot

  if not (0 <= plot < land.plots.size) { return false }
  heirs = land.plots[plot].heirs()
  heirs.size > 1 or (heirs.size == 1 and meets_split(land, heirs[0].plot))
}

// Whether any of the ancestor's ground is in the plot.
pub spec fn descends_from(land: Succession, plot: Int, ancestor: Int) -> Bool {
  decreases plot

  if not (0 <= plot < land.plots.size) { return false }
  plot == ancestor or any parent in 0..plot {
    land.plots[parent].heirs().any(heir => heir.plot == plot)
      and descends_from(land, parent, ancestor)
  }
}

// Where a plot's ground was first divided, or where it is today if it never was.
spec fn whole_until(land: Succession, plot: Int) -> Int {
  decreases land.plots.size - plot

  if not (0 <= plot < land.plots.size) { return plot }
  heirs = land.plots[plot].heirs()
  if heirs.size == 1 { whole_until(land, heirs[0].plot) } else { plot }
}

// Each heir's part is less than a kilogram from its exact proportion by area.
spec fn is_in_proportion(parts: [Int], heirs: [Heir]) -> Bool {
  opaque
  whole = heirs.sum(heir => heir.area)
  parts.size == heirs.size
    and every at, part in parts { (part * whole - parts.sum() * heirs[at].area).abs() < whole }
}

spec fn heirs_of(land: Succession, plot: Int) -> [Heir] {
  if 0 <= plot < land.plots.size { land.plots[plot].heirs() } else { [] }
}

// How much of the first `count` parts is for this plot.
spec fn due_to(plot: Size, parts: [Int], heirs: [Heir], count: Int) -> Int {
  if not (0 < count <= min(parts.size, heirs.size)) { return 0 }
  last = count - 1
  due_to(plot, parts, heirs, last) + if heirs[last].plot == plot { parts[last] } else { 0 }
}

spec fn gain(land: Succession, plot: Size, handover: Handover) -> Int {
  due_to(plot, handover.parts, heirs_of(land, handover.plot), handover.parts.size)
    - if plot == handover.plot { handover.parts.sum() } else { 0 }
}

spec fn share_of(shares: Map<Size, Int>, plot: Size) -> Int { shares.get(plot) else 0 }

// Every plot has just what it was handed, less what it handed on. Each handover is in proportion,
// and no plot makes two, so its kilograms are only rounded once.
pub spec fn is_shared_by_area(land: Succession, start: Size, kilos: Int, carried: Carried) -> Bool {
  opaque
  handovers = carried.handovers
  (every it in handovers { is_in_proportion(it.parts, heirs_of(land, it.plot)) })
    and (every at in 1..handovers.size { handovers[at - 1].plot < handovers[at].plot })
    and every plot: Size {
      share_of(carried.shares, plot)
        == (if plot == whole_until(land, start) { kilos } else { 0 })
          + handovers.sum(it => gain(land, plot, it))
    }
}

pub fn carry(land: Succession, start: Size, kilos: Int) -> Carried {
  require start < land.plots.size and kilos >= 0

  // Every kilogram arrives, on a plot that still stands and has some of the ground it grew on.
  claim result.shares.values().sum() == kilos
  claim every plot, share in result.shares {
    share >= 0 and descends_from(land, plot, start) and land.plots[plot].ending is none
  }

  claim is_shared_by_area(land, start, kilos, result)
  claim result.is_estimate == meets_split(land, start)

  // Nobody is told that a part of a harvest was measured.
  claim result.is_estimate or every _, share in result.shares { share == kilos }

  plot = last_whole(land, start)
  var shares = Map<Size, Int>()
  shares[plot] = kilos
  spec var handovers = List<Handover>()
  while earliest_ended(land, shares) is some(ended) {
    // Each pass only moves kilograms from a plot to its heirs, which is why none is lost.
    invariant shares.values().sum() == kilos
    invariant every at, share in shares { share >= 0 and descends_from(land, at, start) }
    invariant land.plots[plot].ending is not none
      or every at, share in shares { at == plot and share == kilos }
    invariant every it in handovers { is_in_proportion(it.parts, heirs_of(land, it.plot)) }
    invariant every at in 1..handovers.size { handovers[at - 1].plot < handovers[at].plot }
    invariant if handovers.last() is some(latest) {
      every at, _ in shares { land.plots[at].ending is none or latest.plot < at }
    }

    invariant every at: Size {
      share_of(shares, at)
        == (if at == plot { kilos } else { 0 }) + handovers.sum(it => gain(land, at, it))
    }

    handover = pass_on(land, ended, edit shares)
    spec handovers += [handover]
  }

  is_estimate = land.plots[plot].ending is not none
  Carried { shares, is_estimate, handovers: proof_only(handovers) }
}

// Follows a plot through renumberings and mergers, as far as today or its first split.
fn last_whole(land: Succession, start: Size) -> Size {
  require start < land.plots.size
  claim result < land.plots.size and descends_from(land, result, start)
  claim result == whole_until(land, start)
  claim meets_split(land, start) == (land.plots[result].ending is not none)

  var plot = start
  while land.plots[plot].heirs() is [only] { plot = only.plot }

  plot
}

// Taking the earliest first lets all of a plot's kilograms gather, so they're only rounded once.
fn earliest_ended(land: Succession, shares: Map<Size, Int>) -> Size? {
  proved require every plot, _ in shares { plot < land.plots.size }
  claim if result is some(found) { shares.has(found) and land.plots[found].ending is not none }
  claim every plot, _ in shares {
    land.plots[plot].ending is none or (result is some(found) and found <= plot)
  }

  shares.keys().filter(plot => land.plots[plot].ending is not none).min()
}

fn pass_on(land: Succession, plot: Size, edit shares: Map<Size, Int>) -> Handover {
  proved require plot < land.plots.size and every _, share in shares { share >= 0 }
  spec heirs_of_plot = land.plots[plot].heirs()
  claim shares.values().sum() == (old shares).values().sum()
  claim every at, share in shares {
    share >= 0 and ((old shares).has(at) or heirs_of_plot.any(heir => heir.plot == at))
  }

  // Each heir gets its own part.
  claim result.plot == plot and not shares.has(plot)
  claim is_in_proportion(result.parts, heirs_of(land, plot))
  claim every at: Size {
    share_of(shares, at) == share_of(old shares, at) + gain(land, at, result)
  }

  heirs = land.plots[plot].heirs()
  kilos = shares.swap_remove(plot) else panic("only a plot that has a share passes it on")
  parts = apportion(kilos, heirs)
  for at, part in parts {
    invariant shares.values().sum() == (old shares).values().sum() - kilos + parts[..at].sum()
    invariant every other, share in shares {
      share >= 0 and ((old shares).has(other) or heirs.any(heir => heir.plot == other))
    }

    invariant not shares.has(plot)
    invariant every other: Size {
      share_of(shares, other)
        == (if other == plot { 0 } else { share_of(old shares, other) })
          + due_to(other, parts, heirs, at)
    }

    shares.get_or_insert(heirs[at].plot, 0) += part
  }

  Handover { plot, parts }
}

// The kilograms that rounding leaves over go to the heirs with the largest remainders.
fn apportion(kilos: Int, heirs: [Heir]) -> List<Int> {
  require kilos >= 0 and heirs.size > 0
  claim result.size == heirs.size and result.sum() == kilos
  claim every share in result { share >= 0 }
  claim is_in_proportion(result, heirs)

  decimal.split_by_weights(kilos, heirs.map(heir => Int(heir.area)))
    else panic("an heir has some area")
}
