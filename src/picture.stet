// Lays the stations out, one row each.
import shading { Rgb, srgb }
import ./day { Columns }
import ./ppm { Image }
import ./shade
import ./timeline { Timeline }

pub type RowHeight = Int where 1 <= it <= 1000

const even_hour = srgb(0x262e3b)
const odd_hour = srgb(0x3d4656)
const sixth_hour = srgb(0x737e90)

pub fn draw(timelines: [Timeline], columns: Columns, row_height: RowHeight) -> Image {
  claim result.width == columns.count()
  claim result.height == timelines.size * row_height

  // Above its ruler, each row shows its own station's colors.
  claim every row, timeline in timelines {
    every y in row * row_height..(row + 1) * row_height - row_height / 10 {
      ppm.shows(result.line(y), shade.colors(timeline, columns))
    }
  }

  // The ruler takes the foot of each row, and a row that's too low to spare a line has none.
  ruler_height = row_height / 10
  ruler = List.filled_by(columns.count(), column => ruler_color(columns.stretch(column)))
  var image = Image.new(columns.count())
  for at, timeline in timelines {
    invariant image.height == at * row_height

    // Adding lines at the bottom leaves the rows above as they were.
    invariant every row, done in timelines[..at] {
      every y in row * row_height..(row + 1) * row_height - ruler_height {
        ppm.shows(image.line(y), shade.colors(done, columns))
      }
    }

    image.add_lines(shade.colors(timeline, columns), row_height - ruler_height)
    image.add_lines(ruler, ruler_height)
  }

  image
}

// Hours are two grays by turns, and those that start at 00, 06, 12 and 18 are lighter.
fn ruler_color(column: day.Stretch) -> Rgb {
  hour = column.start / 3600
  if hour % 6 == 0 { sixth_hour } else if hour % 2 == 0 { even_hour } else { odd_hour }
}
