# Notes

## Open questions
None.

## Rules that must always hold
A *shape* is what the outlines enclose, or a map's tiles of one kind, or those that `--solid` merges.
With a window, it's the part that's in the window.

1. Every part of a shape is in exactly one rectangle, and no rectangle covers anything else: not a
   hole, an empty tile, another kind, or anything outside the window.
2. Each shape gets the fewest rectangles possible, under either preference, even where tiles meet only
   at a corner. The printed counts are true of the shape, and add up to that number.
3. A written outline that touches itself or another is refused, and a sound one never is.
4. A shape gets the same rectangles and counts from a map as from accepted outlines.
5. A window that holds the whole map changes nothing, not even a refusal. So an empty window gets the
   same message as an empty map.
6. No value that's given to an option is silently dropped.
7. No outline is hidden behind a CR, U+2028, U+2029, U+0085, a vertical tab or a form feed.
8. When a message quotes the input, every byte of the quote can be seen.

## Other rules
Outlines:
- Separate pieces may share an input, and are counted together. An input with no outline is refused,
  so that a failed command earlier in a pipe gets noticed.
- An outline may have points partway along a side, repeat a point at once, or end with its first
  point. One that doubles back along itself counts as touching.
- A coordinate may be any signed 64-bit number, and there's no limit on the input's size.
- Spaces, tabs, CRs and form feeds never count as text on one side of a line break. The other four
  breaks count as text beside a CR, but not beside each other or a form feed. So a comment may end
  with two U+2028s, but not with a CR and then a U+2028.

Maps:
- A CR at the very end of a map is a lone CR, and is refused. A skipped byte-order mark takes up no
  column.

Options:
- A repeated or unknown option is refused even if `--help` comes after it.
- The argument after `--solid` is always its CHARS, even if it begins with a dash, as `-|` does.
- A tile size is written in digits alone, with no sign or space.

The report:
- The preference picks the largest set of joining cuts that has the most in that direction, and all
  single cuts run that way.
- Rectangles and cuts are listed by their lowest point, by y and then x. The output doesn't depend
  on the outlines' order, direction or first points.

Refusals:
- Only one fault is reported. In outlines, it's the first bad line, or else one point where they
  touch, and a CR inside a line comes ahead of any other break in it. In a map, a bad character comes
  ahead of `no tiles`, whatever `--solid` lists.
- A message quotes at most the first 60 bytes of a word, without cutting a character, and then `...`.
