# Reviews

## 2027-01-07, at fa5cf32
**No bug found.**

### What was tried
- 76,000 random maps of up to 40 by 40, against a separately written model, with windows, `--solid`, tile
  sizes, both preferences, ragged rows, CR LF and a byte-order mark. It checked the cover, every count, the
  cuts, the preference and the order. Shapes of up to 22 tiles were also searched for a smaller answer.
- 64,000 of those again as outlines, stretched to the 64-bit limits. Each got its map's answer, or was
  refused just when it touched.
- Odd numbers, line ends and bytes, the edges of each option, the same outline twice, a file cut at every
  byte, links, closed and full streams, and the program's output as its input.
- 42 levels of 1,000 by 1,000, which took at most 5.6 seconds and 382 MB, four at a time. Also 41 large sets
  of outlines, most of them meant to slow the matching, and a small window of a 100 MB level (0.1 seconds).

### For the owner to decide
1. **A window is divided afresh, and not trimmed as its ticket says.** This is the open question in NOTES.md.
   The map `#.` / `##` / `#.` gives `0,0 1,3` and `1,1 2,2`. With `--window 0,0,2,2`, trimming would give
   `0,0 1,2` and `1,1 2,2`, but the program prints `0,0 1,1` and `0,1 2,2`. The same tiles are covered, but a
   chunk's boxes can't be matched up with the whole level's.
2. **A second `--solid` silently replaces the first,** as NOTES.md says of any repeated option.
   `--tiles --solid '#' --solid D examples/room.txt` prints just the door, and exits with 0. Someone who meant
   `--solid '#D'` gets a collision map with no walls. Should a repeat be merged, or refused?
3. **Some outlines take over twice as long as README.md suggests.** It gives under a second for 100,000
   corners of scattered holes, and up to 20 seconds for a million. Holes all over a square did take about that.
   With holes in just one diagonal half, 100,000 corners took 1.2 seconds, and a million took 39, or 49 with
   `--prefer vertical`. Those figures are measurements and not limits, so this isn't counted as a bug.
   This writes the larger input:

       awk -v n=250000 'BEGIN {
         k = int(n / 6); m = 2 * k + 1; s = 1
         print "0,0", m ",0", m "," m, "0," m
         while (n) {
           s = s * 16807 % 2147483647; x = 2 * (s % k) + 1
           s = s * 16807 % 2147483647; y = 2 * (s % k) + 1
           if (x <= y && !seen[x, y]++) { n--; print x "," y, x + 1 "," y, x + 1 "," y + 1, x "," y + 1 }
         }
       }'
