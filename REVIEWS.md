# Reviews

## 2027-01-07, at fa5cf32
**No bug found.**

### What was tried
- 76,000 random maps of up to 40 by 40, against a separately written model, with windows, `--solid`, tile
  sizes, both preferences, ragged rows, CR LF and a byte-order mark. It checked the cover, every count, the
  cuts, the preference and the order. Shapes of up to 22 tiles were also searched for a smaller answer.
- 64,000 of those again as outlines, stretched to the 64-bit limits. Each got its map's answer, or was
  refused just when it touched.
- Odd numbers, line ends and bytes, the edges of each option, the same outline twice, a file cut at every
  byte, links, closed and full streams, and the program's output as its input.
- 42 levels of 1,000 by 1,000, which took at most 5.6 seconds and 382 MB, four at a time. Also 41 large sets
  of outlines, most of them meant to slow the matching, and a small window of a 100 MB level (0.1 seconds).

### For the owner to decide
1. **A window is divided afresh, and not trimmed as its ticket says.** This is the open question in NOTES.md.
   The map `#.` / `##` / `#.` gives `0,0 1,3` and `1,1 2,2`. With `--window 0,0,2,2`, trimming would give
   `0,0 1,2` and `1,1 2,2`, but the program prints `0,0 1,1` and `0,1 2,2`. The same tiles are covered, but a
   chunk's boxes can't be matched up with the whole level's.
2. **A second `--solid` silently replaces the first,** as NOTES.md says of any repeated option.
   `--tiles --solid '#' --solid D examples/room.txt` prints just the door, and exits with 0. Someone who meant
   `--solid '#D'` gets a collision map with no walls. Should a repeat be merged, or refused?
3. **Some outlines take over twice as long as README.md suggests.** It gives under a second for 100,000
   corners of scattered holes, and up to 20 seconds for a million. Holes all over a square did take about that.
   With holes in just one diagonal half, 100,000 corners took 1.2 seconds, and a million took 39, or 49 with
   `--prefer vertical`. Those figures are measurements and not limits, so this isn't counted as a bug.
   This writes the larger input:

       awk -v n=250000 'BEGIN {
         k = int(n / 6); m = 2 * k + 1; s = 1
         print "0,0", m ",0", m "," m, "0," m
         while (n) {
           s = s * 16807 % 2147483647; x = 2 * (s % k) + 1
           s = s * 16807 % 2147483647; y = 2 * (s % k) + 1
           if (x <= y && !seen[x, y]++) { n--; print x "," y, x + 1 "," y, x + 1 "," y + 1, x "," y + 1 }
         }
       }'

## 2027-01-07, at 749f33c
**No bug found.** This review looked where the one above didn't, and that one's three points still stand.

### What was tried
- Twelve maps of 500 by 500, such as terrain, mazes and rings, whole and in 64 by 64 chunks. The cover, the
  listed cuts and the order were right, and the unproved counts of pieces and holes agreed with a flood fill.
- Older builds. 3,000 maps got the same output and refusals as before `--window` was added, with no window
  and with a whole one. 1,000 sets of outlines got the same as before `--tiles`. README.md's examples match.
- A search of 1,200 generated shapes for a slow matching: bands, lattices, spirals, clusters and staircases.
  The slowest twelve took 17 to 32 seconds at a million corners, so none was worse than point 3 above.
- Larger inputs, for time and crashes. Twelve levels of 4 to 20 million tiles took at most 29 seconds and
  1.8 GB. A 4.4 GB file was read to its end. Outlines nested 250,000 deep, coordinates that are multiples of
  large powers of two, and numbers of ten million digits each took under 2 seconds.
- Terminals, sockets, named and non-blocking pipes, signals at each stage, a limit on the output's size, and a
  file replaced or emptied during a run. Also odd file names, and `--solid` values that look like options.

### For the owner to decide
1. **A comment runs on past a Unicode line break, and can hide an outline.** Lines end only at LF or CR LF, as
   NOTES.md says. A lone CR is refused because it may be a line break, but U+2028, U+2029, U+0085, a vertical
   tab or a form feed in a comment isn't. This prints one rectangle and no hole, and exits with 0, though an
   editor may show the hole on a line of its own. Such files are rare. Should they be refused too?

       printf '0,0 4,0 4,4 0,4 # panel\342\200\2501,1 2,1 2,2 1,2\n' | ./rectangles

2. **A second `--window` silently replaces the first,** as a second `--solid` does above. Someone who asks for
   two chunks gets one. The first isn't checked either, so `--tiles --window 0,0,0,0 --window 2,0,1,1
   examples/room.txt` exits with 0, where the ticket gives 2 for a bad value. NOTES.md documents both.
3. **`--help > /dev/full` exits with 101,** which README.md calls an internal error. A report that can't be
   written gets 3. The message is clear, and README.md only promises 3 for a report.
