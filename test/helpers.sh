# The checks that the scripts here share. This has no #! line, so it isn't run as a test itself.

# Expects the report in the file out to have this whole line.
expect_line() {
  grep -qxF -- "$1" out || { echo "expected '$1', but got: $(tail -n 10 out)"; exit 1; }
}

# Expects the rectangles in a report's file to have this total area.
expect_area() {
  area=$(awk -F '[ ,]' '/^rectangle/ { sum += ($4 - $2) * ($5 - $3) } END { printf "%.0f", sum }' "$1")
  [ "$area" = "$2" ] || { echo "$1: expected an area of $2, but got $area"; exit 1; }
}
