fn written(image: Image) -> List<List<u8>> {
  var pieces = List<List<u8>>()
  image.write(bytes => pieces.push(bytes))
  pieces
}

test "the foot of each row marks the hours" {
  even: List<u8> = [0x26, 0x2e, 0x3b]
  odd: List<u8> = [0x3d, 0x46, 0x56]
  sixth: List<u8> = [0x73, 0x7e, 0x90]
  quarter = concat([sixth, odd, even, odd, even, odd])
  ruler = concat([quarter, quarter, quarter, quarter])

  quiet = Timeline.of([])
  pieces = written(draw([quiet, quiet], Columns { span: 3600 }, 20))
  expect pieces[0] == "P6\n24 40\n255\n".bytes
  for line in 0..40 {
    expect (pieces[1 + line] == ruler) == (line is 18 | 19 | 38 | 39)
  }
}

test "a low row has no ruler" {
  lines = written(draw([Timeline.of([])], Columns { span: 3600 }, 9))[1..]
  expect lines.size == 9 and lines.all(line => line == lines[0])
}
