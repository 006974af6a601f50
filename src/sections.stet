// Divides a map's tiles into the fewest rectangles. Unless kinds are merged, each has its own
// section of the report.
import ./cover { layers }
import ./geometry { Direction, Point, Rectangle }
import ./partition { Partition, is_right }
import ./shape { Shape }
import ./tile_map { TileMap }
import ./tracing { is_traced, trace_shape }
import ./views { View }
import ./windows { Window, is_in_view, stay_within }

pub data Section { kind: Ascii, partition: Partition }

pub data NoTiles {}

pub NoTiles is Shown {
  fn text(self) -> Text { "the map has no tiles to cover" }
}

// The partition is right for the shape that these kinds make together. Each of their tiles that's
// in view is in one rectangle, and every other tile is in none.
pub spec fn divides(partition: Partition, view: View, kinds: [u8]) -> Bool {
  (any shape: Shape { is_traced(shape, view, kinds) and is_right(partition, shape) })
    and stay_within(partition.rectangles, view.window)
    and every tile: Point {
      layers(partition.rectangles, tile) == Int(view.has_tile(kinds, tile.x, tile.y))
    }
}

// There's a section for each kind that's present, in ASCII order, and it divides just that kind.
pub spec fn are_sections(sections: [Section], view: View) -> Bool {
  (every kind: u8 {
    view.has_kind(kind) == any section in sections { section.kind == kind }
  })
    and (every i in 1..sections.size { sections[i - 1].kind < sections[i].kind })
    and every section in sections { divides(section.partition, view, [section.kind]) }
}

// Treats the kinds as one shape. Returns none if the map has none of them.
fn divide(map: TileMap, kinds: [u8], preferred: Direction) -> Partition? {
  claim (result is not none) == map.view().has_any_tile(kinds)
  claim if result is some(partition) { divides(partition, map.view(), kinds) }

  partition = Partition.of(try trace_shape(map, kinds), preferred)
  proof cover_stays_within(partition.rectangles, map.view().window)
  partition
}

// Rectangles that cover only tiles in view can't reach past the window.
proof fn cover_stays_within(rectangles: [Rectangle], window: Window?) {
  require every tile: Point {
    layers(rectangles, tile) == 0 or is_in_view(window, tile.x, tile.y)
  }

  claim stay_within(rectangles, window)

  // Each rectangle covers its own last tile.
  prove every rectangle in rectangles {
    is_in_view(window, rectangle.high.x - 1, rectangle.high.y - 1)
  }
}

pub fn divide_merged(map: TileMap, kinds: [u8], preferred: Direction) -> Partition {
  claim succeeds == map.view().has_any_tile(kinds)
  claim if succeeds { divides(result, map.view(), kinds) }

  divide(map, kinds, preferred) else fail NoTiles {}
}

pub fn divide_each_kind(map: TileMap, preferred: Direction) -> List<Section> {
  claim succeeds == any kind: u8 { map.view().has_kind(kind) }
  claim if succeeds { are_sections(result, map.view()) }

  var sections = List<Section>()
  for kind in u8('!')..=u8('~') {
    // These are `are_sections`, for the kinds before this one.
    invariant every other: u8 {
      (other < kind and map.view().has_kind(other))
        == any section in sections { section.kind == other }
    }

    invariant every section in sections { section.kind < kind }
    invariant every i in 1..sections.size { sections[i - 1].kind < sections[i].kind }
    invariant every section in sections { divides(section.partition, map.view(), [section.kind]) }

    if kind != '.' and divide(map, [kind], preferred) is some(partition) {
      sections.push(Section { kind, partition })
    }
  }

  if sections.is_empty() { fail NoTiles {} }
  prove map.view().has_kind(sections[0].kind)
  sections
}
