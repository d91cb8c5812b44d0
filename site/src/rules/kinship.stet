// How plots are related, looking back as well as forward.
import ./succession { Area, Succession }

// An earlier plot, and how much of its ground the later one got.
pub data Parent { plot: Size, area: Area }

pub type Kinship { pub readonly parents: List<List<Parent>>, children: List<List<Size>> }

pub fn Kinship.new(land: Succession) -> Kinship {
  var parents = List.filled(land.plots.size, List<Parent>())
  for at, plot in land.plots {
    for heir in plot.heirs() {
      parents[heir.plot].push(Parent { plot: at, area: heir.area })
    }
  }

  Kinship { parents, children: land.plots.map(plot => plot.heirs().map(heir => heir.plot)) }
}

// These lists include the plot itself, and are in the order of the succession.
pub fn Kinship.ancestors(self, plot: Size) -> List<Size> {
  reachable([plot], at => @parents[at].map(parent => parent.plot))
}

pub fn Kinship.descendants(self, plot: Size) -> List<Size> {
  reachable([plot], at => @children[at])
}

// The plot's descendants, and everything that went into them.
pub fn Kinship.close_relatives(self, plot: Size) -> List<Size> {
  reachable(@descendants(plot), at => @parents[at].map(parent => parent.plot))
}

// Every plot that's tied to this one by any chain of changes.
pub fn Kinship.family(self, plot: Size) -> List<Size> {
  reachable([plot], at => @parents[at].map(parent => parent.plot) + @children[at])
}

fn reachable(starts: [Size], neighbours: fn(Size) -> List<Size>) -> List<Size> {
  var found = Set.of(starts), waiting: List<Size> = starts
  while waiting.pop() is some(plot) {
    for neighbour in neighbours(plot) {
      if found.add(neighbour) { waiting.push(neighbour) }
    }
  }

  found.keys().sorted()
}

// The plots from a first survey down to this one, by way of each one's largest parent.
pub fn Kinship.main_line(self, plot: Size) -> List<Size> {
  var line: List<Size> = [plot]
  while @parents[line[line.size - 1]].max_by(parent => parent.area) is some(largest) {
    line.push(largest.plot)
  }

  line.reversed()
}

// The numbers that have passed to unrelated ground, with the most reused first.
pub fn Kinship.reused_numbers(self, land: Succession) -> List<Text> {
  var uses = Map<Text, Int>()
  for at, plot in land.plots {
    number = plot.number else continue
    is_inherited = @parents[at].any(parent => land.plots[parent.plot].number == number)
    if not is_inherited { uses.get_or_insert(number, 0) += 1 }
  }

  uses.keys().filter(number => uses[number] > 1).sorted_by(number => -uses[number])
}
