# Notes

## Open questions
- SPEC.md refuses "outlines that touch themselves". Two outlines that touch each other are refused
  too, even at one corner, since the count of corners and holes doesn't give the minimum there. So a
  tile map in which two solid tiles meet only diagonally is refused. Should it be accepted?
- SPEC.md gives no format. Coordinates are whole numbers, so that comparing them is exact. Are
  decimals needed, or can users choose a smaller unit?

## Rules that must always hold
1. My rectangles cover all of my shape, and nothing outside it or in a hole.
2. No two rectangles overlap.
3. Nobody could do it with fewer rectangles.
4. The counts that are printed are true of my shape, and add up to the number of rectangles.
5. An outline that touches itself or another is refused, and a sound one never is.
6. Preferring horizontal or vertical cuts never costs me a rectangle.
