// Shows input in a message, where a byte may be invisible or look like another.

const excerpt_bytes = 60

// Writes each byte outside printable ASCII as \x and two hex digits.
fn visible(bytes: [u8]) -> Text {
  var shown = ""
  for byte in bytes {
    if byte is ' '..='~' { shown.push(byte) } else { shown.add("\\x{Int(byte).hex(2)}") }
  }

  shown
}

// Does the same for a message of std/cli's, which leaves most characters as they are, but has
// written each byte that isn't UTF-8 in the form \x{ff}. A backslash that was typed is \x5c there,
// so it can't begin such an escape.
pub fn visible_message(message: Str) -> Text {
  parts = message.split_text(`\x{`)
  visible(parts[0] + parts[1..].map(part => `\x` + part.replace_first("}", "")).join(""))
}

// A file of the wrong kind may be one huge word, which would flood the terminal.
pub fn excerpt(word: [u8]) -> Text {
  if word.size <= excerpt_bytes { return visible(word) }
  "{visible(word[..excerpt_bytes].trim_partial_char())}..."
}
