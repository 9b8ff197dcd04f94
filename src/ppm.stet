// Writes a picture as a binary PPM.
import shading { Rgb }

// One line of pixels, as red, green and blue bytes, that's repeated `height` times. A tall picture
// is never held in memory line by line.
data Band { line: List<u8>, height: Size }

pub type Image { pub readonly width: Size, pub readonly height: Size = 0, bands: List<Band> = [] }
  claim every band in @bands { band.line.size == 3 * @width }
  claim @height == @bands.sum(band => band.height)

// The line that's `y` from the top.
pub spec fn Image.line(self, y: Int) -> [u8] { line_in(@bands, y) }

spec fn line_in(bands: [Band], y: Int) -> [u8] {
  last = bands.last() else return []
  above = bands[..bands.size - 1]
  if y < above.sum(band => band.height) { line_in(above, y) } else { last.line }
}

// The line has each color's red, green and blue bytes, from the left.
pub spec fn shows(line: [u8], colors: [Rgb]) -> Bool {
  opaque

  line.size == 3 * colors.size and every x, color in colors {
    packed = color.opaque().to_packed()
    line[3 * x] == packed % 256
      and line[3 * x + 1] == packed / 256 % 256
      and line[3 * x + 2] == packed / 65_536 % 256
  }
}

pub fn Image.new(width: Size) -> Image { Image { width } }

// Adds `height` copies of a line at the bottom.
pub fn Image.add_lines(edit self, colors: [Rgb], height: Size) {
  proved require colors.size == @width
  claim @width == old @width and @height == old @height + height
  claim every y in 0..old @height { @line(y) == (old self).line(y) }
  claim every y in old @height..@height { shows(@line(y), colors) }

  @bands.push(Band { line: line_of(colors), height })
  @height += height
}

fn line_of(colors: [Rgb]) -> List<u8> {
  claim result.size == 3 * colors.size and shows(result, colors)

  var line = List<u8>()
  for at, color in colors {
    invariant line.size == 3 * at and shows(line, colors[..at])

    line.extend(color.opaque().to_packed().le_bytes()[..3])
  }

  line
}

pub fn Image.write<E>(self, add: fn([u8]) fails E) {
  // The header is followed by just as many lines as it says, each as wide as it says.
  claim before send(bytes, _) {
    if send.calls.size == 0 {
      bytes == "P6\n{@width} {@height}\n255\n".bytes
    } else {
      bytes.size == 3 * @width
    }
  }

  claim if succeeds { send.calls.size == 1 + @height }

  // Those are the picture's own lines, from the top.
  claim before send(bytes, _) { send.calls.size == 0 or bytes == @line(send.calls.size - 1) }

  send("P6\n{@width} {@height}\n255\n", add)
  for at, band in @bands {
    invariant send.calls.size == 1 + @bands[..at].sum(done => done.height)

    for line in 0..band.height {
      invariant send.calls.size == 1 + @bands[..at].sum(done => done.height) + line

      proof line_is_in_band(@bands, at, line)
      send(band.line, add)
    }
  }
}

proof fn line_is_in_band(bands: [Band], at: Int, line: Int) {
  require 0 <= at < bands.size, 0 <= line < bands[at].height
  claim line_in(bands, bands[..at].sum(band => band.height) + line) == bands[at].line
  decreases bands.size

  if at < bands.size - 1 { line_is_in_band(bands[..bands.size - 1], at, line) }
}

// Everything is written through this, since a claim can't name the calls of `add` itself.
fn send<E>(bytes: [u8], add: fn([u8]) fails E) { add(bytes) }
