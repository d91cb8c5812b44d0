// The name that a field goes by, such as 12, 12A or 3-07.

const punctuation = ascii_set("-./_")

// Returns the one spelling by which numbers are compared, so that "012a" and "12A" are the same. A
// number needs a digit, which tells it apart from the other words in a note.
pub fn read(text: Str) -> Text? {
  is_allowed = text.bytes.all(c => c is '0'..='9' | 'a'..='z' | 'A'..='Z' or punctuation.has(c))
  if not is_allowed or not text.bytes.any(c => c.is_digit()) { return none }
  if punctuation.has(text[0]) or punctuation.has(text[text.size - 1]) { return none }

  var start = 0
  while text[start] == '0' and text.get(start + 1) is some('0'..='9') { start += 1 }
  text[start..].upper_ascii()
}

test "case and leading zeros don't make a different number" {
  expect read("012a") == "12A"
  expect read("00") == "0"
  expect read("100") == "100"
  expect read("3-07") == "3-07"
}

test "words and stray marks aren't numbers" {
  text = each("", "into", "12.", "-12", "1 2", "12é")
  expect read(text) is none
}
