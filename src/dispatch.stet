// Turns an input into its report, by the reader and the division that the options choose.
import ./answers { answers, is_refused }
import ./options { Options }
import ./partition { Partition }
import ./report
import ./sections { divide_each_kind, divide_merged }
import ./shape { Shape }
import ./tile_map { TileMap }

// Fails with the reason if the input is refused.
pub fn answer(input: [u8], options: Options) -> Text {
  claim if succeeds { answers(result, input, options) }
  claim if fails { is_refused(input, options) }

  if not options.tiles {
    return report.render(Partition.of(Shape.read(input), options.prefer), options.style())
  }

  map = TileMap.read(input, options.window)
  match options.solid {
    some(solid) => report.render(divide_merged(map, solid.text(), options.prefer), options.style())
    none => report.render_sections(divide_each_kind(map, options.prefer), options.style())
  }
}
