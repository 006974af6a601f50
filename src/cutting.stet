// Makes the cuts, and collects the rectangles that they leave.
//
// Only the vertical cuts have to be given. Every inward corner that none of them ends at is cut
// horizontally, up to the first side or vertical cut in its way. That makes both the chosen
// horizontal cuts and the single ones.
import sorted
import ./geometry { Cut, Point, Rectangle }
import ./survey { Corner, Ledge }

// Returns the rectangles in no particular order. The ledges have to be in a survey's order.
pub fn cut_up(ledges: [Ledge], vertical_cuts: [Cut]) -> List<Rectangle> {
  cut_ends = Set.of(vertical_cuts.map(cut => cut.low) + vertical_cuts.map(cut => cut.high))
  var sweep = Sweep {}
  for ledge in ledges {
    (left, right, y) = (ledge.left.point.x, ledge.right.point.x, ledge.left.point.y)
    cuts_left = needs_cut(ledge.left, cut_ends)
    cuts_right = needs_cut(ledge.right, cut_ends)
    if ledge.is_floor {
      // One strip begins on the floor, and takes over from any that are cut off beside it.
      from = if cuts_left { sweep.close(left - 1, y).left } else { left }
      to = if cuts_right { sweep.close(right, y).right } else { right }
      sweep.open(Strip { left: from, right: to, bottom: y })
    } else {
      // One strip ends at the ceiling, and new ones begin on any cuts beside it.
      below = sweep.close(left, y)
      if cuts_left {
        sweep.open(Strip { left: below.left, right: left, bottom: y })
      }

      if cuts_right {
        sweep.open(Strip { left: right, right: below.right, bottom: y })
      }
    }
  }

  sweep.rectangles
}

fn needs_cut(corner: Corner, cut_ends: Set<Point>) -> Bool {
  corner.is_inward and not cut_ends.has(corner.point)
}

// A rectangle whose top the sweep hasn't come to.
data Strip { left: Int, right: Int, bottom: Int }

type Sweep {
  strips: sorted.SortedMap<Int, Strip> = sorted.SortedMap.new(),  // The key is a strip's left.
  rectangles: List<Rectangle> = [],
}

fn Sweep.open(edit self, strip: Strip) { _ = @strips.put(strip.left, strip) }

// Ends the strip that lies just to the right of x, and returns it. A strip that began earlier in
// the same row, as one does on a cut between two corners, leaves no rectangle.
fn Sweep.close(edit self, x: Int, top: Int) -> Strip {
  strip = @strips.iter().at_most(x).descending().first()?.value
    else panic("the inside of the shape is all in strips")
  _ = @strips.remove(strip.left)
  if strip.bottom < top {
    @rectangles.push(Rectangle {
      low: Point { x: strip.left, y: strip.bottom },
      high: Point { x: strip.right, y: top },
    })
  }

  strip
}
