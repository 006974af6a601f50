# Notes

## Open questions
- SPEC.md refuses "outlines that touch themselves". Two outlines that touch each other are refused
  too, even at one corner, since the count of corners and holes doesn't give the minimum there. So a
  tile map in which two solid tiles meet only diagonally is refused. Should it be accepted?
- SPEC.md gives no format. Coordinates are whole numbers, so that comparing them is exact. Are
  decimals needed, or can users choose a smaller unit?

## Rules that must always hold
1. My rectangles cover all of my shape, and nothing outside it or in a hole.
2. No two rectangles overlap.
3. Nobody could do it with fewer rectangles.
4. The counts that are printed are true of my shape, and add up to the number of rectangles.
5. An outline that touches itself or another is refused, and a sound one never is.
6. Preferring horizontal or vertical cuts never costs me a rectangle.

## Other rules
- Separate pieces may share an input, and are counted together.
- An input with no outline is refused, so that a failed command earlier in a pipe gets noticed.
- Lines end with LF or CR LF. A line that has text on both sides of a CR is refused, even in a
  comment, since it may be two lines.
- An outline may have points partway along a side, repeat a point at once, or end with its first
  point. One that doubles back along itself counts as touching.
- A coordinate may be any signed 64-bit number, and there's no limit on the input's size.
- Only one fault is reported: the first bad line, or else one point where outlines touch.
- The preference picks the largest set of joining cuts that has the most in that direction, and all
  single cuts run that way.
- Rectangles and cuts are listed by their lowest point, by y and then x. The output doesn't depend
  on the outlines' order, direction or first points.
