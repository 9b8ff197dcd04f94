// Turns a station's timeline into one color for each column.
part proofs/shade

import shading { Rgb, srgb }
import ./day { Columns, Second, Stretch }
import ./seconds { Seconds }
import ./timeline { Timeline }

const idle = srgb(0x141b26)
const requested = srgb(0x3f6fb5)
const granted = srgb(0x9be8c8)
const contested = srgb(0xff4a1c)

// The seconds of one pixel that are shown in each color. They're F64s because the prover
// knows that sums of whole numbers are exact in those, which it can't show of F32s.
data Tally { requested: F64 = 0, granted: F64 = 0, contested: F64 = 0 }
Tally is vector

// A timeline with one color for each second: contested is shown over granted, and granted over
// requested.
data Layers { requested: Seconds, granted: Seconds, contested: Seconds }

fn Layers.of(timeline: Timeline) -> Layers {
  claim every second: Int {
    shown = [result.requested, result.granted, result.contested].count(layer => layer.has(second))
    shown
      == Int([timeline.requested, timeline.granted, timeline.contested].any(set => set.has(second)))
  }

  claim result.contested == timeline.contested
  claim every second: Int {
    result.requested.has(second)
      == (timeline.requested.has(second)
        and not timeline.granted.has(second)
        and not timeline.contested.has(second))
  }

  claim every second: Int {
    result.granted.has(second)
      == (timeline.granted.has(second) and not timeline.contested.has(second))
  }

  Layers {
    requested: timeline.requested.without(timeline.granted).without(timeline.contested),
    granted: timeline.granted.without(timeline.contested),
    contested: timeline.contested,
  }
}

type Shade = idle | requested | granted | contested

spec fn shade_at(timeline: Timeline, second: Int) -> Shade {
  if timeline.contested.has(second) { return :contested }
  if timeline.granted.has(second) { return :granted }
  if timeline.requested.has(second) { :requested } else { :idle }
}

// How many of a pixel's seconds have each shade.
spec data Census { idle: Second, requested: Second, granted: Second, contested: Second }

// Looks at the window's seconds one by one.
spec fn census(timeline: Timeline, window: Stretch) -> Census {
  claim result.idle + result.requested + result.granted + result.contested == window.length()

  all = range_list(window.start, window.end)
  Census {
    idle: all.count(second => shade_at(timeline, second) is :idle),
    requested: all.count(second => shade_at(timeline, second) is :requested),
    granted: all.count(second => shade_at(timeline, second) is :granted),
    contested: all.count(second => shade_at(timeline, second) is :contested),
  }
}

// One channel's mean level over the seconds.
spec fn Census.mean(self, channel: fn(Rgb) -> F32) -> F64 {
  light = F64(channel(idle)) * F64(@idle)
    + F64(channel(requested)) * F64(@requested)
    + F64(channel(granted)) * F64(@granted)
    + F64(channel(contested)) * F64(@contested)
  light / F64(@idle + @requested + @granted + @contested)
}

// A millionth leaves room for rounding, and is under a three-hundredth of a byte's smallest step.
spec fn Census.blends_to(self, color: Rgb) -> Bool {
  opaque

  (F64(color.r) - @mean(each => each.r)).abs() <= 1e-6
    and (F64(color.g) - @mean(each => each.g)).abs() <= 1e-6
    and (F64(color.b) - @mean(each => each.b)).abs() <= 1e-6
}

// Contested time's red is at its full level, so the proof has to allow for rounding there.
spec fn is_in_range(color: Rgb) -> Bool {
  opaque

  0 <= color.r <= 1.000001 and 0 <= color.g <= 1 and 0 <= color.b <= 1
}

pub fn colors(timeline: Timeline, columns: Columns) -> List<Rgb> {
  claim result.size == columns.count()

  // Each pixel is the mean of its own seconds' colors.
  claim every column, color in result { census(timeline, columns.stretch(column)).blends_to(color) }

  // No pixel is too bright or too dark to be shown.
  claim every color in result { is_in_range(color) }

  layers = Layers.of(timeline)
  tallies = tally(layers, columns)
  prove every column, pixel in tallies {
    window = columns.stretch(column)
    color = pixel.color(window.length())
    census(timeline, window).blends_to(color) and is_in_range(color)
  } by {
    window = columns.stretch(column)
    layers_match_census(timeline, window)
    color_is_mean(pixel, census(timeline, window), window.length())
  }

  List.filled_by(columns.count(), column => tallies[column].color(columns.stretch(column).length()))
}

fn tally(layers: Layers, columns: Columns) -> List<Tally> {
  claim result.size == columns.count()
  claim every column, pixel in result {
    window = columns.stretch(column)
    pixel.requested == F64(layers.requested.count_in(window))
      and pixel.granted == F64(layers.granted.count_in(window))
      and pixel.contested == F64(layers.contested.count_in(window))
  }

  var tallies = List.filled(columns.count(), Tally {})
  add_layer(edit tallies, columns, layers.requested, Tally { requested: 1 })
  add_layer(edit tallies, columns, layers.granted, Tally { granted: 1 })
  add_layer(edit tallies, columns, layers.contested, Tally { contested: 1 })
  tallies
}

// What adding `seconds` times `weight` does to one part of a tally. A layer's own part goes from 0
// to just that many seconds, and its other parts stay as they were.
spec fn part_gains(before: F64, after: F64, weight: F64, seconds: Int) -> Bool {
  (if weight == 1 and before == 0 { 0 <= seconds <= day.length and after == F64(seconds) })
    and (if weight == 0 and not before.is_nan() { after == before })
}

spec fn gains(before: Tally, after: Tally, each_second: Tally, seconds: Int) -> Bool {
  opaque

  part_gains(before.requested, after.requested, each_second.requested, seconds)
    and part_gains(before.granted, after.granted, each_second.granted, seconds)
    and part_gains(before.contested, after.contested, each_second.contested, seconds)
}

fn add_layer(edit tallies: [Tally], columns: Columns, layer: Seconds, each_second: Tally) {
  proved require tallies.size == columns.count()
  claim every column, pixel in tallies {
    gains((old tallies)[column], pixel, each_second, layer.count_in(columns.stretch(column)))
  }

  prove every column in 0..columns.count() {
    window = columns.stretch(column)
    layer.stretches.sum(each => each.overlap(window)) == layer.count_in(window)
  } by {
    seconds.overlaps_add_up(layer, columns.stretch(column))
  }

  for at, stretch in layer.stretches {
    invariant every column, pixel in tallies {
      added = layer.stretches[..at].sum(done => done.overlap(columns.stretch(column)))
      gains((old tallies)[column], pixel, each_second, added)
    }

    spec earlier = tallies
    add_stretch(edit tallies, columns, stretch, each_second)
    prove every column, pixel in tallies {
      added = layer.stretches[..at + 1].sum(done => done.overlap(columns.stretch(column)))
      gains((old tallies)[column], pixel, each_second, added)
    } by {
      window = columns.stretch(column)
      added = layer.stretches[..at].sum(done => done.overlap(window))
      prove added + stretch.overlap(window)
        == layer.stretches[..at + 1].sum(done => done.overlap(window))
      prove added + stretch.overlap(window) <= layer.count_in(window) <= day.length
      gains_more(
        (old tallies)[column],
        earlier[column],
        each_second,
        added,
        stretch.overlap(window),
      )
    }
  }
}

fn add_stretch(edit tallies: [Tally], columns: Columns, stretch: Stretch, each_second: Tally) {
  proved require tallies.size == columns.count()
  claim every column, pixel in tallies {
    shared = stretch.overlap(columns.stretch(column))
    before = (old tallies)[column]
    identical(pixel, if shared > 0 { before + each_second * F64(shared) } else { before })
  }

  parts = columns.coverage(stretch)
  for at, part in parts {
    invariant every column, pixel in tallies {
      shared = stretch.overlap(columns.stretch(column))
      before = (old tallies)[column]
      is_done = any done in parts[..at] { done.column == column }
      identical(pixel, if is_done { before + each_second * F64(shared) } else { before })
    }

    tallies[part.column] += each_second * F64(part.seconds)
  }
}

// Mixes in linear light, so that a sliver of contested time still shows against the dark.
fn Tally.color(self, pixel_seconds: Second) -> Rgb {
  share = self / F64(pixel_seconds)
  idle_share = (F64(pixel_seconds) - @requested - @granted - @contested) / F64(pixel_seconds)
  idle * F32(idle_share)
    + requested * F32(share.requested)
    + granted * F32(share.granted)
    + contested * F32(share.contested)
}
