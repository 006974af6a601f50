#!/bin/sh
# Runs maps of a million tiles through the built program, $PROGRAM.
set -eu
. "$(dirname "$0")/helpers.sh"

# Draws a 1,000 by 1,000 map. The argument gives each tile's ASCII code from x, y and `random`.
draw() {
  awk 'BEGIN {
    random = 1
    for (y = 0; y < 1000; y++) {
      for (x = 0; x < 1000; x++) {
        random = random * 16807 % 2147483647
        printf "%c", ('"$1"')
      }
      print ""
    }
  }'
}

# Walls, with 60 other kinds scattered in them. Both preferences give the same counts.
draw 'random % 600 < 60 ? 48 + random % 600 : 35' > cave
"$PROGRAM" --tiles --cuts cave > out
"$PROGRAM" --tiles --prefer vertical cave > vertical
expect_area out 1000000
expect_area vertical 1000000
[ "$(grep -c '^kind' out)" = 61 ] || { echo "cave: a kind is missing"; exit 1; }
[ "$(grep : out)" = "$(grep : vertical)" ] || { echo "cave: the counts differ"; exit 1; }
expect_line "total: $(grep -c '^rectangle' out)"

# A window on the whole cave changes nothing, and four chunks that overhang it share out its tiles.
"$PROGRAM" --tiles --cuts --window 0,0,1000,1000 cave | cmp - out
for x in 0 600; do
  for y in 0 700; do
    "$PROGRAM" --tiles --window "$x,$y,600,700" cave > chunk
    expect_area chunk $(((x ? 400 : 600) * (y ? 300 : 700)))
    awk -F '[ ,]' -v x="$x" -v y="$y" '
      /^rectangle/ && ($2 < x || $3 < y || $4 > x + 600 || $5 > y + 700) { print "outside:", $0; exit 1 }
    ' chunk
  done
done

# A checkerboard has the most corners that a map can, and tiles meet at them all.
draw '65 + (x + y) % 2' > board
"$PROGRAM" --tiles board > out
expect_line 'minimum: 500000 = 500000 pieces + 0 joining cuts + 0 single cuts - 0 holes'
expect_line 'total: 1000000'
"$PROGRAM" --tiles --solid AB --tile-size 1000000 board > out
expect_line 'rectangle 0,0 1000000000,1000000000'

# One long row and a million blank ones, which would be a trillion tiles if the rows were padded.
awk 'BEGIN {
  for (i = 0; i < 1000000; i++) printf "#"
  for (i = 0; i < 1000000; i++) print ""
  printf "#"
}' | "$PROGRAM" --tiles > out
expect_line 'rectangle 0,0 1000000,1'
expect_line 'rectangle 0,1000000 1,1000001'

# The farthest and largest window, with the largest tiles.
awk 'BEGIN {
  for (i = 0; i < 1000000; i++) print ""
  for (i = 0; i < 2000001; i++) printf "#"
}' | "$PROGRAM" --tiles --window 1000000,1000000,1000000,1000000 --tile-size 1000000 > out
expect_line 'rectangle 1000000000000,1000000000000 2000000000000,1000001000000'
expect_line 'total: 1'
