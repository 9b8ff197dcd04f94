import shading { srgb }

test "the header is followed by each line's bytes, from the top" {
  var image = Image.new(2)
  image.add_lines([srgb(0xff0000), srgb(0x0180fe)], 2)
  image.add_lines([srgb(0x123456), srgb(0x123456)], 0)
  image.add_lines([shading.black, shading.white], 1)

  var written = List<u8>()
  image.write(bytes => written.extend(bytes))
  top: List<u8> = [255, 0, 0, 1, 128, 254]
  bottom: List<u8> = [0, 0, 0, 255, 255, 255]
  expect written == concat(["P6\n2 3\n255\n", top, top, bottom])
}
