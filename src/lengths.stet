// The widths and heights that options give, for a tile or for a window.

pub type Length = Int where 1 <= it <= 1_000_000

pub fn read_length(text: Str) -> Length? { Length.of(try text.parse_digits(10)) }
