#!/bin/sh
# Runs large shapes through the built program, $PROGRAM, with both preferences.
set -eu
. "$(dirname "$0")/helpers.sh"

# Divides a file with each preference, and expects the same counts and this total area both ways.
# Leaves the horizontal report in out.
divide_both_ways() {
  "$PROGRAM" --prefer vertical "$1" > "$1.vertical"
  "$PROGRAM" --cuts "$1" > "$1.horizontal"
  expect_area "$1.vertical" "$2"
  expect_area "$1.horizontal" "$2"
  mv "$1.horizontal" out
  [ "$(tail -n 1 "$1.vertical")" = "$(tail -n 1 out)" ] || { echo "$1: the counts differ"; exit 1; }
}

# A square with n teeth on each side, in one line of a million points. Each tooth can be cut off.
awk -v n=62500 'BEGIN {
  m = 2 * n + 1
  printf "0,0"
  for (i = 1; i < m; i += 2) printf " %d,0 %d,-1 %d,-1 %d,0", i, i, i + 1, i + 1
  printf " %d,0", m
  for (i = 1; i < m; i += 2) printf " %d,%d %d,%d %d,%d %d,%d", m, i, m + 1, i, m + 1, i + 1, m, i + 1
  printf " %d,%d", m, m
  for (i = m - 1; i > 0; i -= 2) printf " %d,%d %d,%d %d,%d %d,%d", i, m, i, m + 1, i - 1, m + 1, i - 1, m
  printf " 0,%d", m
  for (i = m - 1; i > 0; i -= 2) printf " 0,%d -1,%d -1,%d 0,%d", i, i, i - 1, i - 1
}' > comb
divide_both_ways comb $((125001 * 125001 + 250000))
expect_line 'minimum: 250001 = 1 piece + 250000 joining cuts + 0 single cuts - 0 holes'

# A diamond with n steps on each side, whose cuts cross more than a billion times. Each of its 2n + 1
# rows needs a rectangle.
awk -v n=25000 'BEGIN {
  for (turn = 0; turn < 4; turn++) {
    for (i = 1; i <= 2 * n + 1; i++) {
      x = n + 1 - int(i / 2); y = int((i + 1) / 2)
      for (t = 0; t < turn; t++) { was = x; x = -y; y = was }
      printf "%d,%d ", x, y
    }
  }
}' > diamond
divide_both_ways diamond $((2 * 25001 * 25002))
expect_line 'minimum: 50001 = 1 piece + 50000 joining cuts + 0 single cuts - 0 holes'

# A plate with about 60,000 scattered holes, whose matching needs long paths.
awk 'BEGIN {
  print "0,0 2001,0 2001,2001 0,2001"
  seed = 1
  for (y = 1; y < 2000; y += 2) {
    for (x = 1; x < 2000; x += 2) {
      seed = seed * 16807 % 2147483647
      if (seed % 100 < 6) print x "," y, x + 1 "," y, x + 1 "," y + 1, x "," y + 1
    }
  }
}' > plate
holes=$(($(wc -l < plate) - 1))
divide_both_ways plate $((2001 * 2001 - holes))
expect_line "holes: $holes"
expect_line "inward corners: $((4 * holes))"

# The preference still counts at this size: swapping x and y, and the preference, swaps the answer.
swap_axes() { sed -E 's/([0-9]+),([0-9]+)/\2,\1/g'; }
grep '^rectangle' out | sort > expected
swap_axes < plate | "$PROGRAM" --prefer vertical | grep '^rectangle' | swap_axes | sort > swapped
cmp -s expected swapped || { echo "plate: the two preferences don't mirror each other"; exit 1; }
