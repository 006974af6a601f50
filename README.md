# Fewest Rectangles Partition

Divides a right-angled shape with holes into the fewest possible rectangles, and prints the counts
behind that minimum. Build it with `stet build -o rectangles`.

    ./rectangles [--prefer horizontal|vertical] [--cuts] [FILE]

It reads FILE, or standard input. Each line is one closed outline, as its points in order, going
either way round. Coordinates are whole numbers, and `#` begins a comment. An outline inside another
is a hole, and one inside a hole is an island. Outlines may not touch themselves or each other.

    $ cat examples/panel.txt
    # A panel with a notch in one corner, and a window.
    0,0 8,0 8,4 6,4 6,6 0,6
    2,2 6,2 6,3 4,3 4,4 2,4
    $ ./rectangles --cuts examples/panel.txt
    rectangle 0,0 8,2
    rectangle 0,2 2,4
    rectangle 6,2 8,3
    rectangle 4,3 8,4
    rectangle 0,4 6,6

    cut 4,4 6,4 instead of 6,3 6,4

    pieces: 1
    holes: 1
    inward corners: 6
    joining cuts found: 2
    matched pairs: 1
    joining cuts made: 1
    single cuts: 4
    minimum: 5 = 1 piece + 1 joining cut + 4 single cuts - 1 hole

A rectangle is given by its lowest and highest corners. Every inward corner needs a cut, and a
*joining cut* serves two of them. Joining cuts that meet are matched in pairs. Only one of a pair can
be made, so nobody can make more than the number found less the number of pairs, and that many are
made. Each corner that's left gets a *single cut*.

- `--prefer` says which way to cut wherever that costs no rectangle. The default is horizontal.
- `--cuts` also lists each joining cut that's made, and the cut that it's matched with, if any.

It exits with 1 if the shape is refused, 2 for a wrong option or a file that can't be read, and 3 if
the output can't be written. A map of scattered holes with 100,000 corners takes under a second.
Shapes with a million corners took from 1 to 20 seconds.

## How far you can trust it
**Proved.** No shape is accepted whose edges touch or cross, other than where one leads into the
next. A shape that's refused for touching does touch at the point that's named.

**Checked on every run,** before anything is printed. It's proved that an answer which passes the
checks has these properties. One that didn't would stop the program with code 101.
- The rectangles cover all of the shape and nothing else, and never overlap.
- The joining cuts that are made never meet, and no larger set of those that were found could be made.
- The number of rectangles is what the counts add up to.

**Only tested.**
- That the number is the true minimum, with either preference. It follows from the checks by a known
  theorem (cited in src/partition.stet), if the corners, holes, pieces and joining cuts were all
  found. Neither that nor the theorem is proved here. The counts and the minimum are compared with
  an exhaustive search, on every 4 by 4 map of tiles and on random maps of up to 9 by 14.
- That the checks never fail, and that the preference is followed.
- Reading the text into edges, and printing the answer.
