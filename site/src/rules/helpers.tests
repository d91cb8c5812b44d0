import time { Date }
import ./carrying
import ./estate { Estate }
import ./figures
import ./harvests { Harvest }
import ./notes
import ./tolerance { Tolerance }

pub fn date(text: Str) -> Date { Date.parse(text) else panic("a test's dates are real") }

pub fn estate_from(lines: [Str], tolerance: Tolerance = 1) -> Estate {
  notebook = notes.read(lines.join("\n"), :point)
  expect notebook.problems == []
  estate.reconstruct(notebook.notes, tolerance)
}

pub fn harvests_from(lines: [Str]) -> List<Harvest> {
  logbook = harvests.read(lines.join("\n"), :point)
  expect logbook.problems == []
  logbook.harvests
}

// Field 1 has 100 ha and field 2 has 50 ha, from 2015. The notes begin on line 3.
pub fn after(notes: Str, tolerance: Tolerance = 1) -> Estate {
  surveys = "2015-01-01 survey 1 at 100 ha\n2015-01-01 survey 2 at 50 ha"
  estate_from([surveys, notes], tolerance: tolerance)
}

// Two fields of one size, for the tests that change both on one day.
pub const equal_fields: List<Text> = [
  "2019-01-01 survey 1 at 50 ha",
  "2019-01-01 survey 2 at 50 ha",
]

pub fn on_one_day(changes: [Str]) -> List<Text> { changes.map(change => "2020-02-01 {change}") }

pub fn redraws(lines: [Str]) -> List<Text> { lines.map(line => "2020-02-01 redraw {line}") }

// The plots that haven't ended, as in "1=30 retired=20". No note may have been refused.
pub fn today(estate: Estate) -> Text {
  expect estate.refused is none
  estate.land.plots
    .filter(plot => plot.ending is none)
    .map(it => "{it.number else "retired"}={figures.write_amount(it.area, :hectares, :point)}")
    .join(" ")
}

// Where a harvest from the first field that was surveyed goes, as in "≈ 3=600 4=400".
pub fn carried(kilos: Int, estate: Estate) -> Text {
  land = estate.land
  outcome = carrying.carry(land, 0, kilos)
  shares = outcome.shares.map((plot, share) => "{land.plots[plot].number else "retired"}={share}")
  "{if outcome.is_estimate { "≈ " } else { "" }}{shares.join(" ")}"
}
