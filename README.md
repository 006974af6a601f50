# Fewest Rectangles Partition

This command divides a right-angled shape, which may have holes, into the fewest possible rectangles.
It's for collision maps and panel lists, where each rectangle is one more box for a game to test or one
more panel to cut. You give it the shape as [outlines](#outlines) or as a [tile map](#tile-maps). It
prints the rectangles, and then the counts that show why fewer won't do. It checks every answer before
printing it, and those checks are [proved](#how-far-you-can-trust-it).

## A first run
Build it with `stet build -o rectangles`, and give it a file. In this one, each line lists the corners
of an outline.

    $ cat examples/panel.txt
    # A panel with a notch in one corner, and a window.
    0,0 8,0 8,4 6,4 6,6 0,6
    2,2 6,2 6,3 4,3 4,4 2,4
    $ ./rectangles examples/panel.txt
    rectangle 0,0 8,2
    rectangle 0,2 2,4
    rectangle 6,2 8,3
    rectangle 4,3 8,4
    rectangle 0,4 6,6

    pieces: 1
    holes: 1
    inward corners: 6
    joining cuts found: 2
    matched pairs: 1
    joining cuts made: 1
    single cuts: 4
    minimum: 5 = 1 piece + 1 joining cut + 4 single cuts - 1 hole

So this panel takes five rectangles. Each is given by two corners: the one with the smallest x and y,
and then the one with the largest.

The counts are the evidence. Every inward corner needs a cut, and a *joining cut* serves two of them.
Joining cuts that meet are matched in pairs. Only one of a pair can be made, so nobody can make more
than the number found less the number of pairs, and that many are made. Each corner that's left gets a
*single cut*.

## Options
    ./rectangles [--prefer horizontal|vertical] [--cuts] [FILE]
    ./rectangles --tiles [--solid CHARS] [--tile-size W,H] [--window X,Y,W,H] [--prefer …] [--cuts] [FILE]

The program reads FILE, or standard input if FILE is `-` or left out.

- `--prefer` says which way to cut wherever that costs no rectangle. The default is horizontal.
- `--cuts` also lists each joining cut that's made, and the cut that it's matched with, if any.
  For the panel above, it adds `cut 4,4 6,4 instead of 6,3 6,4`.
- `--tiles` reads a map in place of outlines. It and the other three options are described under
  [Tile maps](#tile-maps).

An option that takes a value may only be given once, even with the same value. `--cuts` and `--tiles`
may be repeated.

## Outlines
Each line is one closed outline, as its points in order, going either way round. Every edge has to be
horizontal or vertical. Coordinates are whole numbers, so for fractions use a smaller unit: 2.5 cm is
25 mm. An outline inside another is a hole, and one inside a hole is an island. Outlines may not touch
themselves or each other.

A `#` begins a comment, and lines end with LF or CR LF. A line that has text on both sides of a CR,
U+2028, U+2029, U+0085, a vertical tab or a form feed is refused, even in a comment, since it may look
like two lines.

## Tile maps
With `--tiles`, each line is a row and each character a tile. `.` and space are empty, and every other
character from `!` to `~` is a kind of tile. That includes `#`, since maps have no comments. The first
tile covers 0,0 to 1,1, x grows along the line, and y grows down the file. Each kind is divided
separately, in ASCII order.

    $ cat examples/room.txt
    ##D##
    #...#
    #####
    $ ./rectangles --tiles examples/room.txt
    kind: #
    rectangle 0,0 2,1
    rectangle 3,0 5,1
    rectangle 0,1 1,2
    rectangle 4,1 5,2
    rectangle 0,2 5,3

    pieces: 1
    holes: 0
    inward corners: 4
    joining cuts found: 0
    matched pairs: 0
    joining cuts made: 0
    single cuts: 4
    minimum: 5 = 1 piece + 0 joining cuts + 4 single cuts - 0 holes

    kind: D
    rectangle 2,0 3,1

    pieces: 1
    holes: 0
    inward corners: 0
    joining cuts found: 0
    matched pairs: 0
    joining cuts made: 0
    single cuts: 0
    minimum: 1 = 1 piece + 0 joining cuts + 0 single cuts - 0 holes

    total: 6

- `--solid CHARS` treats those characters as one shape and all others as empty, and prints that shape's
  report alone. They may be any from `!` to `~`. A `.` selects only the dots that are written.
- `--tile-size W,H` multiplies every printed x by W and y by H. A single number sets both. Each is a
  whole number from 1 to 1000000.

So the walls and the door can share a rectangle, in pixels:

    $ ./rectangles --tiles --solid '#D' --tile-size 32 examples/room.txt | head -n 4
    rectangle 0,0 160,32
    rectangle 0,32 32,64
    rectangle 128,32 160,64
    rectangle 0,64 160,96

Tiles may meet at just a corner. For each kind, everything else is a gap. A *piece* is tiles joined by
their sides. Gaps join by sides or corners, and a *hole* is a group of them that doesn't join the
outside. An *inward corner* has exactly three of the kind's tiles around it.

Short rows are empty to the right, and a blank line is an empty row. Lines end with LF or CR LF, and a
byte-order mark at the very start is skipped. Any other character, such as a tab, is refused with its
line and column. A map with no tiles to cover is refused too.

### One window of a map
`--window X,Y,W,H` covers just the W by H tiles whose first is at X,Y. The four numbers are in tiles,
even with `--tile-size`. X and Y are whole numbers from 0 to 1000000, and W and H from 1 to 1000000.
No rectangle reaches outside the window, and points keep their place in the map. This is the room's
top right corner:

    $ ./rectangles --tiles --solid '#D' --window 2,0,3,2 examples/room.txt
    rectangle 2,0 5,1
    rectangle 4,1 5,2

    pieces: 1
    holes: 0
    inward corners: 1
    joining cuts found: 0
    matched pairs: 0
    joining cuts made: 0
    single cuts: 1
    minimum: 2 = 1 piece + 0 joining cuts + 1 single cut - 0 holes

The window is divided as if the rest of the map were empty, so its counts, cuts and total are its own,
and a kind with no tile in it isn't listed. It gets the fewest rectangles for its own tiles. Trimming the
whole map's rectangles would cover the same tiles, but may take more, or cut them another way.

A window may reach past the map's edge. One with no tiles to cover is refused, and so is a bad character
anywhere in the map.

## Exit codes and speed
The program exits with 1 if the input is refused, 2 for a wrong option or a file that can't be read, and 3 if
the report or the help can't be written. A closed pipe, as with `| head`, ends it quietly with 141.

Where a message quotes your input or an unknown option, each byte outside printable ASCII is shown as
`\x` and two hex digits. So a point with a byte-order mark before it reads `'\xef\xbb\xbf1,1'`.

The time depends on how the holes lie, and has no promised limit. These are only measurements:
- Outlines of scattered holes with 100,000 corners took about a second or less, and many shapes with a
  million corners took from 1 to 20 seconds.
- The slowest case known at a million corners has 250,000 holes scattered over one diagonal half of a
  square. It took from 27 to 39 seconds, and from 30 to 49 with `--prefer vertical`. The script
  examples/slowest.sh writes it.
- Tile maps of 1,000 by 1,000, with 1 to 93 kinds, took up to 6 seconds and 400 MB. A 64 by 64 window
  of one took about a fiftieth of a second or less.

## How far you can trust it
If the program prints an answer, its rectangles cover your shape exactly, never overlap, and are as
few as possible. The program checks that on every run, and the checks are proved to be enough. That it
always finds an answer, and that it follows your options, is only tested.

The rules below are of three kinds. A *proved* rule holds for every input. A rule that's *checked on
every run* holds because the program would stop with an internal error (code 101) rather than print an
answer that breaks it. A rule that's *only tested* has held for the inputs that were tried.

### Proved
The proofs follow a run from the bytes that it reads to the text that it prints, and the main claims are
on `run` in src/main.stet. These rules hold for every run that ends without an internal error:
- Unless it was asked for help, a run that exits with 0 has printed its whole report, and nothing else.
  The report gives each rectangle, cut and count under the right label, with every point multiplied by
  the tile size.
- The counts of inward corners and of joining cuts found are true, even where tiles meet at a corner.
- A run with valid options only fails if the input is refused, or reading or writing fails. A refused
  input gets no report.
- If writing the report or the help fails, the exit code is 3, unless a closed pipe ends the run.
- The fault that's found is real: the first bad line, a map's first bad character, or a point where two
  edges touch. Putting it into the message is only tested.

For outlines:
- They're read point for point as you wrote them, and each is closed.
- No input is accepted that has a line with text on both sides of a CR or of one of the five other breaks.
- No shape is accepted whose edges touch or cross, other than where one leads into the next.
- An input is only refused if it has a bad line, no outline, or outlines that touch.
- The holes are the outlines that lie inside an odd number of others, and the pieces are the rest.

For tile maps, where with `--window` only the tiles in the window count:
- A map is refused just when it has no tile to cover, or a bad character, even outside the window.
- Without `--solid`, each kind that's present is reported once, in ASCII order, and the total is the
  number of all their rectangles.

A map's counts of pieces and holes aren't proved. Their difference is checked on every run, and each
count by itself is only tested.

### Checked on every run
The checks are made before anything is printed. It's proved that an answer which passes them keeps these
rules:
- The rectangles cover all of the shape and nothing else, and never overlap. In a map, the shape is
  the tiles of one kind, or those that `--solid` lists, just as they're written. With `--window`, it's
  those of them that are in the window.
- No rectangle reaches outside the window.
- No division of the shape at whole-number corners has fewer rectangles, so the two preferences always
  give the same number. The theorem behind this is proved too, in src/minimum.stet.
- The joining cuts that are listed as made never meet, and no larger set could be made.
- Every joining cut is either made or matched with one that it meets, just once.
- The number of rectangles is what the counts add up to.
- The outlines that the program traces from a map go round just its tiles. The proofs of the counts rely
  on this, and on two smaller checks of the outlines.

### Only tested
The tests in src/comparison.tests compare most of this with an exhaustive search, on every 4 by 4 map of
tiles and on random maps of up to 9 by 14. Each map is tried on unit tiles, and stretched to uneven,
negative and 64-bit coordinates, with none, some or all of the points along its sides. Each is also
given as a tile map, as are those whose tiles meet at a corner. The tests in src/command/ run the whole
command, and the scripts in test/ try the built program on large inputs.
- Every run ends, and no check fails. Nothing is proved about how the matching and the cuts are worked
  out, or about time and memory.
- The rectangles are split along the cuts that are listed as made, and the preference is followed.
  The count of single cuts is just the inward corners that those cuts leave.
- The pieces and holes are the connected regions that you'd see.
- A tile map gets the very same rectangles and cuts as its outlines would.
- A window gets the very same answer as a map that's empty outside it, and one that holds the
  whole map changes nothing. These are tried on random maps and on examples, not by the search.
- The options are read and passed on to the proved code as you gave them, and the right file is read.
- The order of the lines, the help, and the wording and quotes of a refusal are as they should be.

### What the proofs rely on
The proofs rely on Stet's standard library, and on these definitions, which are short enough to read:

| What | Where |
|-|-|
| An input's lines, hidden line breaks, points and rows | src/syntax.stet, and `are_drawn` in src/outlines.stet |
| A window, and staying within it | `is_in_view` and `stay_within` in src/windows.stet |
| The tiles in view | src/views.stet |
| Points and their order, edges, cuts and rectangles | src/geometry.stet |
| Touching, and a reason to refuse | `visits` and `has_fault` in src/shape.stet, and `is_refused` in src/answers.stet |
| The inside, inward corners and joining cuts | src/region.stet |
| A right answer | `is_right` in src/partition.stet, and the definitions that it names |
| A right answer for a map | `divides` and `are_sections` in src/sections.stet |
| A right run | src/answers.stet |
| The report's text | src/layout.stet, and `Options.style` in src/options.stet |
