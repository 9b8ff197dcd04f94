// Turns a station's timeline into one color for each column.
import shading { Rgb, srgb }
import ./day { Columns }
import ./seconds { Seconds }
import ./timeline { Timeline }

const idle = srgb(0x141b26)
const requested = srgb(0x3f6fb5)
const granted = srgb(0x9be8c8)
const contested = srgb(0xff4a1c)

// The seconds of one pixel that are shown in each color. An F32 holds every whole number up to
// 2^24, so the sums are exact.
data Tally { requested: F32 = 0, granted: F32 = 0, contested: F32 = 0 }
Tally is vector

// A timeline with one color for each second: contested is shown over granted, and granted over
// requested.
data Layers { requested: Seconds, granted: Seconds, contested: Seconds }

fn Layers.of(timeline: Timeline) -> Layers {
  claim every second: Int {
    shown = [result.requested, result.granted, result.contested].count(layer => layer.has(second))
    shown
      == Int([timeline.requested, timeline.granted, timeline.contested].any(set => set.has(second)))
  }

  claim result.contested == timeline.contested
  claim every second: Int {
    result.granted.has(second)
      == (timeline.granted.has(second) and not timeline.contested.has(second))
  }

  Layers {
    requested: timeline.requested.without(timeline.granted).without(timeline.contested),
    granted: timeline.granted.without(timeline.contested),
    contested: timeline.contested,
  }
}

pub fn colors(timeline: Timeline, columns: Columns) -> List<Rgb> {
  claim result.size == columns.count()

  tallies = tally(Layers.of(timeline), columns)
  List.filled_by(columns.count(), column => tallies[column].color(columns.stretch(column).length()))
}

fn tally(layers: Layers, columns: Columns) -> List<Tally> {
  var tallies = List.filled(columns.count(), Tally {})
  add_layer(edit tallies, columns, layers.requested, Tally { requested: 1 })
  add_layer(edit tallies, columns, layers.granted, Tally { granted: 1 })
  add_layer(edit tallies, columns, layers.contested, Tally { contested: 1 })
  tallies
}

fn add_layer(edit tallies: [Tally], columns: Columns, layer: Seconds, each_second: Tally) {
  for stretch in layer.stretches {
    for part in columns.coverage(stretch) {
      tallies[part.column] += each_second * F32(part.seconds)
    }
  }
}

// Mixes in linear light, so that a sliver of contested time still shows against the dark.
fn Tally.color(self, pixel_seconds: day.Second) -> Rgb {
  share = self / F32(pixel_seconds)
  idle_share = (F32(pixel_seconds) - @requested - @granted - @contested) / F32(pixel_seconds)
  idle * idle_share
    + requested * share.requested
    + granted * share.granted
    + contested * share.contested
}
