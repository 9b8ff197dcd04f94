import ./day { Interval }
import ./helpers { mission }
import ./schedule { Mission }

// The color as CSS writes it.
fn hex(color: Rgb) -> Text {
  color.opaque().to_packed().le_bytes()[..3].map(channel => channel.hex(2)).join("")
}

test "each second of a pixel is counted in one color" {
  timeline = Timeline.of([mission([(10, 100)], [(20, 70)]), mission([(50, 120)])])
  expect tally(Layers.of(timeline), Columns { span: 60 })[..3] == [
    Tally { requested: 10, granted: 30, contested: 10 },
    Tally { requested: 20, contested: 40 },
    Tally {},
  ]
}

test "a pixel that's covered whole has just that color" {
  timeline = Timeline.of([mission([(60, 240)], [(120, 240)]), mission([(180, 240)])])
  expect colors(timeline, Columns { span: 60 })[..5].map(hex)
    == ["141b26", "3f6fb5", "9be8c8", "ff4a1c", "141b26"]
}

test "a pixel mixes its colors by their shares" {
  timeline = Timeline.of([mission([(0, 60)]), mission([(30, 90)])])
  expect colors(timeline, Columns { span: 60 })[..2].map(hex)
    == [hex(requested.mix(contested, 0.5)), hex(idle.mix(requested, 0.5))]
}

test "a short last column is shaded by its own length" {
  timeline = Timeline.of([mission([(86_399, 90_000)])])
  expect colors(timeline, Columns { span: 86_399 }).map(hex) == ["141b26", "3f6fb5"]
}

test "a whole day of single seconds adds up exactly in one pixel" {
  requests = List.filled_by(43_200, i => Interval { start: 2 * i, end: 2 * i + 1 })
  timeline = Timeline.of([Mission { name: "Aqua", requests }, mission([(0, 86_400)])])
  expect tally(Layers.of(timeline), Columns { span: 86_400 })
    == [Tally { requested: 43_200, contested: 43_200 }]
}

test "no channel leaves its range, so none is clamped or wraps" (
  cuts: [day.Second; 3],
  span: day.Span,
) {
  [a, b, c] = cuts.map(cut => cut % (span + 1)).sorted() else panic("there are three")
  color = Tally { requested: F64(a), granted: F64(b - a), contested: F64(c - b) }.color(span)
  expect [color.r, color.g, color.b].all(channel => 0 <= channel <= 1)
}
