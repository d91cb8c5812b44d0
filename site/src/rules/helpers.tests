import time { Date }
import ./estate { Estate }
import ./harvests { Harvest }
import ./notes
import ./redrawing { Tolerance }

pub fn date(text: Str) -> Date { Date.parse(text) else panic("a test's dates are real") }

pub fn estate_from(lines: [Str], tolerance: Tolerance = 1) -> Estate {
  notebook = notes.read(lines.join("\n"), :point)
  expect notebook.problems == []
  estate.reconstruct(notebook.notes, tolerance)
}

pub fn harvests_from(lines: [Str]) -> List<Harvest> {
  logbook = harvests.read(lines.join("\n"), :point)
  expect logbook.problems == []
  logbook.harvests
}
