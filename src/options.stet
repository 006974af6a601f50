// The command line: its options, their rules and the help.
import cli
import system
import ./geometry { Direction }
import ./quoting { visible_message }
import ./styles { Style, TileSize }
import ./windows { Window }

// The comment just above `Options`, and those beside its fields, are the text that --help prints.
// std/cli leaves out any line of it that begins with #, so no row of its map may.

// Divides a right-angled shape into the fewest rectangles. Each line of FILE, or of standard input,
// is an outline such as "0,0 4,0 4,3 0,3". An outline inside another is a hole.
//
// With --tiles, each line is a row of a map, and each character a tile. A dot or a space is empty,
// and every other character from ! to ~ is a kind of tile. The first tile covers 0,0 to 1,1, and y
// grows down the file. This map has some water, walls and a door:
//
//     ~~##D##
//     ~.#...#
//     ..#####
//
// With --tiles --window 3,0,3,2, just the 3 by 2 tiles from 3,0 are covered: the door, and a wall
// on each side of it. Points keep their place in the map, so the door is still "4,0 5,1".
//
pub data Options {
  file: cli.FileOrDash?,
  prefer: Direction = :horizontal,  // which way to cut, where that costs no rectangle
  cuts: Bool,  // also list the joining cuts that are made, and the cuts matched with them
  tiles: Bool,  // read a map, and divide each kind of tile separately
  solid: cli.AnyText?,  // with --tiles, cover just these characters, as one shape
  tile_size: TileSize?,  // with --tiles, multiply every x by W and y by H; one number sets both
  window: Window?,  // with --tiles, cover just the W by H tiles whose first is at X,Y
}
  where tiles or solid is none, "--solid needs --tiles",
    tiles or tile_size is none, "--tile-size needs --tiles",
    tiles or window is none, "--window needs --tiles",
    solid is not some(chars) or are_tiles(chars.text()),
    "--solid takes one or more characters from ! to ~"

fn are_tiles(text: Str) -> Bool {
  not text.is_empty() and text.bytes.all(byte => byte is '!'..='~')
}

pub Options is cli.Cli {
  file as "FILE",
  prefer as "--prefer",
  solid as "--solid CHARS",
  tile_size as "--tile-size W,H",
  window as "--window X,Y,W,H"
}

pub fn Options.style(self) -> Style {
  Style { lists_cuts: @cuts, tile_size: @tile_size else TileSize {} }
}

// It prints nothing. If help was asked for, it fails with the reason `:help` and the text.
pub fn Options.read() -> Options {
  cli.read<Options>("rectangles", reject_repeats: true, prints_help: false) catch e {
    if e.reason is not :unknown_option { fail e }
    fail cli.invalid("rectangles", system.unquoted_line(visible_message("{e}")))
  }
}
