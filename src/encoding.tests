import ./samples { metro, wheat }

const declaration = `<?xml version="1.0" encoding="windows-1256"?>`

// Punctuation after a letter often makes two bytes of Windows-1256 that are valid UTF-8.
table Mark | text: Str {
  space    | " "
  comma    | "، "
  question | "؟ "
  quote    | "» "
  latin    | " G7 "
}

// Returns a headline, and then a word for each of `words`, with its mark.
fn prose(words: [(u8, Mark)]) -> Text {
  vocabulary = "{metro.summary} {wheat.summary}".words().map(word => copy word)
  rest = words.map(((number, mark)) => "{vocabulary[number % vocabulary.size]}{mark.text}")
  "{metro.headline} {rest.join("")}"
}

fn in_windows_1256(text: Str) -> List<u8> {
  text.to_utf16().map(unit => {
    if windows_1256.find(unit) is some(at) { u8(0x80 + at) } else { u8(unit) }
  })
}

test "a whole file is read as it was written" (words: List<(u8, Mark)>) {
  text = declaration + prose(words)
  expect decode(text) == text
  expect decode(in_windows_1256(text)) == text
}

test "one bad byte never changes the rest of a file's text" (
  words: List<(u8, Mark)>,
  position: u16,
  new_byte: u8?,
) {
  text = prose(words)
  var bytes = if each(false, true) { copy text.bytes } else { in_windows_1256(text) }
  at = Int(position) % bytes.size
  if new_byte is some(byte) { bytes[at] = byte } else { _ = bytes.remove(at) }

  // The damage may join two words, but that's all.
  if decode(concat([declaration, " ", bytes])) is some(decoded) {
    expect text.words().list().count(word => not decoded.contains(word)) <= 2
  }
}
