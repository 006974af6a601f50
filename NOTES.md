# Notes

## Open questions
None.

## Rules that must always hold
1. My rectangles cover all of my shape, and nothing outside it or in a hole.
2. No two rectangles overlap.
3. Nobody could do it with fewer rectangles.
4. The counts that are printed are true of my shape, and add up to the number of rectangles.
5. A written outline that touches itself or another is refused, and a sound one never is.
6. Preferring horizontal or vertical cuts never costs me a rectangle.
7. Every tile that I asked to cover is in exactly one rectangle, and no rectangle covers an empty
   tile or mixes kinds that I didn't merge.
8. Each kind of tile, or the merged shape, gets the true minimum with true counts, under either
   preference, even where tiles meet only at a corner.
9. Where a kind's shape could be given as accepted outlines, the map gives the same rectangles and
   counts as those would.
10. No printed rectangle reaches outside the window. With a window, my shape in the rules above is
    the part that's in it.
11. A window that holds the whole map gives exactly what I get without one.
12. No value that I give an option is silently dropped.
13. No outline is hidden behind a CR, U+2028, U+2029, U+0085, a vertical tab or a form feed.
14. When a message quotes my input, I can see every byte of what it quotes.

## Other rules
- Separate pieces may share an input, and are counted together.
- An input with no outline is refused, so that a failed command earlier in a pipe gets noticed.
- Spaces, tabs, CRs and form feeds never count as text on one side of a line break. The other four
  breaks count as text beside a CR, but not beside each other or a form feed. So a comment may end
  with two U+2028s, but not with a CR and then a U+2028.
- An outline may have points partway along a side, repeat a point at once, or end with its first
  point. One that doubles back along itself counts as touching.
- A coordinate may be any signed 64-bit number, and there's no limit on the input's size.
- Only one fault is reported: the first bad line, or else one point where outlines touch.
- A message quotes at most the first 60 bytes of a word, without cutting a character, and then `...`.
  A backslash in the word is printable, so it's shown as it is.
- The preference picks the largest set of joining cuts that has the most in that direction, and all
  single cuts run that way.
- Rectangles and cuts are listed by their lowest point, by y and then x. The output doesn't depend
  on the outlines' order, direction or first points.
- A CR at the very end of a map is a lone CR, and is refused. A skipped byte-order mark takes up no
  column.
- A map's bad character is refused whatever `--solid` lists, and is reported ahead of `no tiles`.
- A repeated or unknown option is refused even if `--help` comes after it.
- The argument after `--solid` is always its CHARS, even if it begins with a dash, as `-|` does.
- A tile size is written in digits alone, with no sign or space.
- A window with nothing to cover gets the same message as an empty map, which rule 11 needs.
