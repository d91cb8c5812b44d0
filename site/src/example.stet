// The invented estate that the page opens on.
import ./rules/figures { DecimalMark }

pub const notes: Str = embed "example/notes.txt"
pub const harvests: Str = embed "example/harvests.txt"

// Returns the notes and the harvests. Their only points are in their figures.
pub fn written_with(mark: DecimalMark) -> (Text, Text) {
  (notes.replace(".", mark.symbol), harvests.replace(".", mark.symbol))
}
