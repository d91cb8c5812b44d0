// The field and the season that are being looked at. A field is remembered by its number, since
// positions shift whenever a note is edited.
import ../rules/history { Field }
import ../state

var chosen_number: Text? = none
var chosen_year: Int? = none

// Until one is chosen, it's the field with the most harvests in its past.
pub live field: Field? = state.fields.first_where(it => it.number == @chosen_number)
  else state.fields.max_by(it => it.figures.values().sum(figure => figure.portions.size))

pub live year: Int? = state.years.first_where(it => it == @chosen_year) else state.years.first()

pub fn choose_field(number: Str) { @chosen_number = number }

pub fn choose_year(chosen: Int) { @chosen_year = chosen }
