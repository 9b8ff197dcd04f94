// Writes a picture as a binary PPM.
import shading { Rgb }

// One line of pixels, as red, green and blue bytes, that's repeated `height` times. A tall picture
// is never held in memory line by line.
data Band { line: List<u8>, height: Size }

pub type Image { pub readonly width: Size, pub readonly height: Size = 0, bands: List<Band> = [] }
  claim every band in @bands { band.line.size == 3 * @width }
  claim @height == @bands.sum(band => band.height)

pub fn Image.new(width: Size) -> Image { Image { width } }

// Adds `height` copies of a line at the bottom.
pub fn Image.add_lines(edit self, colors: [Rgb], height: Size) {
  proved require colors.size == @width
  claim @width == old @width and @height == old @height + height

  var line = List<u8>()
  for color in colors { line.extend(color.opaque().to_packed().le_bytes()[..3]) }

  @bands.push(Band { line, height })
  @height += height
}

pub fn Image.write<E>(self, add: fn([u8]) fails E) {
  // The header is followed by just as many lines as it says, each as wide as it says.
  claim before send(bytes, _) {
    if send.calls.size == 0 {
      bytes == "P6\n{@width} {@height}\n255\n".bytes
    } else {
      bytes.size == 3 * @width
    }
  }

  claim if succeeds { send.calls.size == 1 + @height }

  send("P6\n{@width} {@height}\n255\n", add)
  for at, band in @bands {
    invariant send.calls.size == 1 + @bands[..at].sum(done => done.height)

    for line in 0..band.height {
      invariant send.calls.size == 1 + @bands[..at].sum(done => done.height) + line

      send(band.line, add)
    }
  }
}

// Everything is written through this, since a claim can't name the calls of `add` itself.
fn send<E>(bytes: [u8], add: fn([u8]) fails E) { add(bytes) }
