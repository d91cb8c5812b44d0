// Figures as the page shows them, with the estate's decimal mark.
import decimal
import ../rules/figures
import ../rules/seasons { Weight }
import ../state

// A table that's longer than this has pages, and a search box.
pub const page_size = 25

pub fn hectares(area: Int) -> Text { figures.hectares(area, state.mark) }

// In tonnes, to the kilogram, for a column of figures.
pub fn exact(kilos: Int) -> Text { state.mark.write(decimal.text(kilos, 3)) }

pub fn rounded(number: F64, places: Int) -> Text { state.mark.write(number.to_fixed(places)) }

pub fn whole_tonnes(kilos: Int) -> Text { state.mark.write("{(kilos + 500) / 1000}") }

// Only all or nothing is shown as 100% or 0%.
pub fn percent(part: F64) -> Text {
  if 0.0 < part < 0.01 { return "<1%" }
  if 0.99 < part < 1.0 { return ">99%" }
  "{(part * 100.0).to_fixed(0)}%"
}

pub fn season(year: Int) -> Text { seasons.label(year, state.first_month) }

// Every ≈ before a figure comes from here. This is for a figure within a sentence.
pub fn marked(text: Str, is_estimate: Bool) -> Text {
  if is_estimate { "≈{text}" } else { text }
}

// A figure that stands by itself also has an estimate's style.
pub view Marked(text: Str, is_estimate: Bool) {
  written = marked(text, is_estimate)

  if is_estimate { <span class="estimate">{written}</span> } else { {written} }
}

pub view Tonnes(weight: Weight) {
  <Marked text={exact(weight.total())} is_estimate={weight.is_estimate}/>
}
