fn describe(input: [u8]) -> Text {
  outlines = read_outlines(input) catch e { return "{e}" }
  edges = outlines.flat_map(outline => outline.edges)
  edges.map(edge => "{edge.line}:{edge.from}>{edge.to}").join(" ")
}

test "an outline is closed for you, and repeated points add nothing" {
  input = each("0,0 2,0 2,-1 0,-1", "0,0 2,0 2,-1 0,-1 0,0", "0,0 +2,0 2,0 2,-1 0,-1\n")
  expect describe(input) == "1:0,0>2,0 1:2,0>2,-1 1:2,-1>0,-1 1:0,-1>0,0"
}

test "comments, blank lines, tabs, CR LF and a byte-order mark are skipped" {
  expect describe("\u{feff}# a panel\r\n\r\n 0,0\t1,0  1,1 0,1 # 5,5\r\n")
    == "3:0,0>1,0 3:1,0>1,1 3:1,1>0,1 3:0,1>0,0"
}

test "no line ending joins two outlines or loses one" {
  ending = each("\n", "\r\n", "\r", "\r\r\n", "\n\r", " \r \n")
  comment = each("", " # a note")
  lines = ["2,0 0,0 0,1 2,1{comment}", each("", "# a note"), "3,1 5,1 5,0 3,0"]
  input = lines.join(ending) + each("", ending)
  if ending.has('\n') {
    expect read_outlines(input).map(outline => outline.edges.size) == [4, 4]
  } else {
    expect read_outlines(input) fails BadLine { line: 1, .. }
  }
}

// Some of these share bytes with a break, and the last three aren't UTF-8.
fn comment_texts() -> List<List<u8>> {
  texts: List<Text> = ["1,1 2,1 2,2 1,2", "#", "Å", "…", "\u{2027}", "\u{a0}"]
  texts.map(text => copy text.bytes) + [[0x85], [0xe2, 0x80], [0xc2]]
}

test "a break is refused just when there's text on both sides of it" {
  breaks: List<Text> = ["\u{b}", "\u{c}", "\u{85}", "\u{2028}", "\u{2029}"]
  outline = "0,0 4,0 4,4 0,4"
  for text in comment_texts() {
    for line_break in breaks {
      for gap in breaks + ["", " \t"] {
        line = concat([outline, " # ", text, line_break, gap])
        expect describe(line) == describe(outline)
        expect describe(concat([line, text])).starts_with("line 1: the line break")
      }
    }
  }
}

test "a word that isn't a point is refused" {
  word = each("1", "1,", ",1", "1,2,3", "1.5,2", "a,b", "9223372036854775808,0")
  expect read_outlines("\n0,0 {word}") fails BadLine { line: 2, problem: :not_a_point(_) }
}

test "a slanted edge is refused, even the one that closes the outline" {
  expect describe("0,0 2,1 2,2 0,2")
    == "line 1: the edge from 0,0 to 2,1 is neither horizontal nor vertical"
  expect describe("0,0 2,0 2,2 1,2")
    == "line 1: the edge from 1,2 to 0,0 is neither horizontal nor vertical"
}

test "an outline with fewer than four corners is refused" {
  input = each("0,0", "0,0 1,0", "0,0 1,0 2,0", "0,0 0,0 0,0 0,0")
  expect describe(input) == "line 1: an outline needs at least four corners"
}

test "only the start of a long word is quoted" {
  expect describe("a".repeat(1000)).ends_with("found '{"a".repeat(60)}...'")
}

test "a quote is cut by the input's bytes, and never inside a character" {
  expect describe("é".repeat(30)).ends_with("found '{`\xc3\xa9`.repeat(30)}'")
  expect describe("a" + "é".repeat(30)).ends_with("found 'a{`\xc3\xa9`.repeat(29)}...'")
}
