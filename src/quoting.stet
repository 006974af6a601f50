// Shows input in a message, where a byte may be invisible or look like another.

const excerpt_bytes = 60

// Writes each byte outside printable ASCII as \x and two hex digits.
pub fn visible(bytes: [u8]) -> Text {
  var shown = ""
  for byte in bytes {
    if byte is ' '..='~' { shown.push(byte) } else { shown.add("\\x{Int(byte).hex(2)}") }
  }

  shown
}

// A file of the wrong kind may be one huge word, which would flood the terminal.
pub fn excerpt(word: [u8]) -> Text {
  if word.size <= excerpt_bytes { return visible(word) }
  "{visible(word[..excerpt_bytes].trim_partial_char())}..."
}
