// Takes a note apart, a word at a time. Words may be in English or in Portuguese.
import text_search
import ./figures { DecimalMark }
import ./reading
import ./succession { Area }

const spacing = ascii_set(" \t():;+")
const filler: List<Text> = ["field", "fields", "talhao", "talhoes"]
const hectares: List<Text> = ["ha", "hectare", "hectares"]

// The commas round a word are dropped, since they usually belong to a list, as in "merge 7 ,8". But
// the one in ",25 ha" may be a decimal mark. Only `area` can tell, so the word remembers it.
data Word { text: Text, has_comma_before: Bool = false }

pub type Words { rest: Deque<Word>, mark: DecimalMark }

pub fn Words.new(line: Str, mark: DecimalMark) -> Words {
  // A comma inside a word stays there, since it may be in a figure such as 12,5. One right after
  // "ha" can only end an item of a list, as in "3 20 ha,4 30 ha", so it's taken for a space.
  spaced = line.replace("\u{a0}", " ").replace("ha,", "ha ")

  var rest = Deque<Word>()
  for piece in spaced.split_in(spacing) {
    // Before a comma, E can't be "and", so it's a letter that has come away from a number.
    word = if piece.equals_no_case_ascii("e,") { piece } else { piece.trim_chars(ascii_set(",")) }
    if word.is_empty() or filler.has(text_search.fold(word)) { continue }
    has_comma_before = piece.starts_with(",")
    if word.strip_suffix("ha") is some(figure) and figure.bytes.last() is some('0'..='9') {
      rest.push_back(Word { text: figure, has_comma_before })
      rest.push_back(Word { text: "ha" })
    } else {
      rest.push_back(Word { text: word, has_comma_before })
    }
  }

  Words { rest, mark }
}

pub fn Words.is_done(self) -> Bool { @rest.is_empty() }

// Returns an empty word at the end of the line.
pub fn Words.next(edit self) -> Text { @rest.pop_front()?.text else "" }

// Takes the next word if it's one of these.
pub fn Words.accept(edit self, choices: [Str]) -> ignorable Bool {
  word = @rest.get(0) else return false
  if not choices.has(text_search.fold(word.text)) { return false }
  _ = @next()
  true
}

pub fn Words.insist_on(edit self, choices: [Str]) {
  if not @accept(choices) { fail reading.expected("“{choices[0]}”", @next()) }
}

pub fn Words.is_at_area(self) -> Bool {
  @rest.get(1) is some(unit) and hectares.has(unit.text.lower_ascii())
}

pub fn Words.area(edit self) -> Area {
  if not @is_at_area() { fail reading.expected("an area such as 30 ha", @next()) }

  // Without its comma, ",25 ha" would be read as 25 ha. With it, it's refused.
  figure = if @rest[0].has_comma_before { ",{@next()}" } else { @next() }
  _ = @next()
  amount = reading.amount(figure, :hectares, @mark)
  Area.of(amount) else fail reading.expected("an area of more than 0 ha", figure)
}

// Only here is it known that "7,8" is two fields, and not an area with a decimal comma.
pub fn Words.number(edit self) -> Text {
  has_unit = @is_at_area()
  word = @next()
  (first, others) = word.cut(',')
  is_figure = DecimalMark.all.any(mark => figures.read_amount(word, :hectares, mark) is not none)
  if has_unit and is_figure {
    fail reading.expected("a field number and then its area", word)
  }

  if others is some(more) { @rest.push_front(Word { text: more }) }
  reading.number(first)
}
