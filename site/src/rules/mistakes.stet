// Why a note is refused. doubts.stet puts these into words.
import ./succession { Area }

pub type Mistake =
  | no_such_field(Text)
  | number_in_use(Text)
  | named_twice(Text)
  | areas_disagree(on_record: Int, in_note: Int)
  | too_small(number: Text, has: Area, asked: Area)
  // Only a redrawing can have these.
  | still_standing(Text)
  | second_rest(Text)
  | no_rest(number: Text, on_record: Int, in_lines: Int)
  | lines_disagree(number: Text, on_record: Int, in_lines: Int)

pub data Fault { line: Int, mistake: Mistake }

// Any other note fails with its first Mistake, but a redrawing has many lines, and tells of all.
pub data FaultyLines { faults: List<Fault> }
