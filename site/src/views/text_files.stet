// Opens and saves plain text.
import browser
import widgets/toasts

// A browser keeps about 5 MB for a site, and there are two boxes to fill.
const max_bytes = 2_000_000

pub fn download(text: Str, name: Str) { Files.download(File([text], name)) }

// Joins the files, one below another. If any can't be read, it says so and returns none.
pub fn read_all(files: List<File>, between: Str) -> Text? {
  if files.is_empty() { return none }
  if files.sum(file => Files.size(file)) > max_bytes { return refuse("That's more than 2 MB.") }

  var texts = List<Text>()
  for file in files {
    bytes = await Files.read_bytes(file) else return refuse("{Files.name(file)} couldn't be read.")
    if bytes.has(0) {
      return refuse("{Files.name(file)} isn't plain text. Save it as CSV first.")
    }

    texts.push(without_byte_order_marks(decode(bytes)).replace("\r\n", "\n").replace("\r", "\n"))
  }

  texts.join(between)
}

fn refuse(reason: Str) -> Text? {
  toasts.show(reason, kind: :error, duration: 10s)
  none
}

// One that was left would be skipped in the first file, but not in the others.
fn without_byte_order_marks(text: Str) -> Str {
  var rest = text
  while rest.strip_prefix("\u{feff}") is some(after) { rest = after }
  rest
}

// Excel in Brazil saves CSV in Latin-1, in which each byte is a character.
fn decode(bytes: [u8]) -> Text {
  if bytes.utf8() is some(text) { return text }
  var text = ""
  for byte in bytes { text.push_char(Char(byte)) }
  text
}
