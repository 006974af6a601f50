// Splits an input into lines, and finds any other line break that's hidden inside one.
//
// Only an LF ends a line here. But many programs also end one at a CR or at one of Unicode's other
// breaks, so a line with text on both sides of such a break may look like two.
import ./quoting { excerpt }
import ./syntax { has_hidden_break, is_in_other_break, is_one_line, is_text, lines_of }

const byte_order_mark = "\u{feff}"

// Skips a byte-order mark at the very start. A line that ends with CR LF keeps its CR.
pub fn split_lines(input: [u8]) -> ByteParts {
  claim result.remaining() == lines_of(input)

  (input.strip_prefix(byte_order_mark) else input).split('\n')
}

pub type HiddenBreak = carriage_return | other(quote: Text)

pub HiddenBreak is Shown {
  fn text(self) -> Text {
    name = match self {
      :carriage_return => "a carriage return"
      :other(quote) => "the line break '{quote}'"
    }

    "{name} is inside the line; end each line with LF or CR LF"
  }
}

// Returns a break that has text on both sides of it. A CR is reported ahead of any other.
//
// The two searches differ in what's text. Beside a CR, it's anything but ASCII white space, so a
// U+2028 counts. Beside any other break, no break counts.
pub fn find_hidden_break(line: [u8]) -> HiddenBreak? {
  claim (result is none) == is_one_line(line)
  claim (result is some(:carriage_return)) == has_hidden_break(line, :carriage_return)

  // A CR only survives trimming if there's text on both sides of it.
  if line.trim().has('\r') { return :carriage_return }
  :other(excerpt(try find_other_break(line)))
}

// Returns the bytes of a hidden break that isn't a CR.
fn find_other_break(line: [u8]) -> [u8]? {
  claim (result is not none) == has_hidden_break(line, :other)

  var has_text = false, found: [u8]? = none, at = 0
  while at < line.size {
    // It never stops partway through a break.
    invariant is_in_other_break(line, at) == (break_size(line[at..]) > 0)
    invariant has_text == any i in 0..at { is_text(line, i, :other) }
    invariant (found is not none) == any i in 0..at {
      is_in_other_break(line, i) and any j in 0..i { is_text(line, j, :other) }
    }

    invariant every i in 0..at {
      if is_in_other_break(line, i) and any j in 0..i { is_text(line, j, :other) } {
        every j in i..at { not is_text(line, j, :other) }
      }
    }

    size = break_size(line[at..])
    if size > 0 {
      if has_text { found = line[at..at + size] }
    } else if not line[at].is_space() {
      if found is not none { return found }
      has_text = true
    }

    at += max(size, 1)
  }

  none
}

// The size of the line break that the rest of a line begins with, or 0 if there's none.
fn break_size(rest: [u8]) -> Int {
  match rest {
    [0x0b | 0x0c, ..] => 1              // a vertical tab or a form feed
    [0xc2, 0x85, ..] => 2               // U+0085
    [0xe2, 0x80, 0xa8 | 0xa9, ..] => 3  // U+2028 or U+2029
    else => 0
  }
}
