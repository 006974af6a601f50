#!/bin/sh
# Writes the slowest input known at a million corners: a square with 250,000 holes scattered over
# one diagonal half. It takes the program about half a minute, so it's no part of the tests.
#
#     sh examples/slowest.sh | ./rectangles | tail -n 1
awk -v n=250000 'BEGIN {
  k = int(n / 6); m = 2 * k + 1; s = 1
  print "0,0", m ",0", m "," m, "0," m
  while (n) {
    s = s * 16807 % 2147483647; x = 2 * (s % k) + 1
    s = s * 16807 % 2147483647; y = 2 * (s % k) + 1
    if (x <= y && !seen[x, y]++) { n--; print x "," y, x + 1 "," y, x + 1 "," y + 1, x "," y + 1 }
  }
}'
