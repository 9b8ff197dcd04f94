// Lays the stations out, one row each.
import ./day { Columns }
import ./ppm { Image }
import ./shade
import ./timeline { Timeline }

pub type RowHeight = Int where 1 <= it <= 1000

pub fn draw(timelines: [Timeline], columns: Columns, row_height: RowHeight) -> Image {
  claim result.width == columns.count()
  claim result.height() == timelines.size * row_height

  var image = Image.new(columns.count())
  for row, timeline in timelines {
    invariant image.width == columns.count() and image.height() == row * row_height

    image.add_lines(shade.colors(timeline, columns), row_height)
  }

  image
}
