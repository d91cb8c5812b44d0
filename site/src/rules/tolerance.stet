// How far a note's hectares may be from those on record, as a percentage. Surveys rarely agree.
pub type Tolerance = Int where 0 <= it <= 100

pub fn are_near(on_record: Int, in_note: Int, tolerance: Tolerance) -> Bool {
  (i128(in_note) - on_record).abs() * 100 <= i128(on_record) * tolerance
}
