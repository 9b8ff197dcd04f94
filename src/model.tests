// A slow version of the program that looks at every second. It calls none of the real code.

// With few names, passes often meet. These are in order of name.
pub type Site = kiruna | troll
pub type Craft = aqua | landsat | terra

// A time that's on, or a second away from, one of a few round numbers.
pub data Time { sixth: Sixth, nudge: Nudge }
pub type Sixth = Int where -1 <= it <= 7
pub type Nudge = Int where -1 <= it <= 1

fn Time.second(self) -> Int { @sixth * 14_400 + @nudge }

pub data Pass { site: Site, craft: Craft, is_grant: Bool, from: Time, to: Time }

fn Pass.start(self) -> Int { min(@from.second(), @to.second()) }
fn Pass.end(self) -> Int { max(@from.second(), @to.second()) }

pub fn csv_of(passes: [Pass]) -> Text {
  var text = "station,mission,kind,start,end\n"
  for pass in passes {
    kind = if pass.is_grant { "grant" } else { "request" }
    text.add("{pass.site.name},{pass.craft.name},{kind},{pass.start()},{pass.end()}\n")
  }

  text
}

// For each second of the day, whether the mission has a pass of this kind at the station.
fn marks(passes: [Pass], site: Site, craft: Craft, is_grant: Bool) -> List<Bool> {
  var marked = List.filled(86_400, false)
  for pass in passes {
    if pass.site != site or pass.craft != craft or pass.is_grant != is_grant { continue }
    for second in max(pass.start(), 0)..min(pass.end(), 86_400) { marked[second] = true }
  }

  marked
}

// Each second's color, in linear light.
fn day_of(passes: [Pass], site: Site) -> List<[F64; 3]> {
  asked = Craft.all.map(craft => marks(passes, site, craft, false))
  given = Craft.all.map(craft => marks(passes, site, craft, true))
  [idle, requested, granted, contested] =
    [0x141b26, 0x3f6fb5, 0x9be8c8, 0xff4a1c].map(light_of) else panic("there are four")

  List.filled_by(86_400, second => {
    askers = asked.count(marked => marked[second])
    if askers >= 2 { return contested }
    for craft, marked in asked {
      if marked[second] {
        return if given[craft][second] { granted } else { requested }
      }
    }

    idle
  })
}

fn light_of(hex: Int) -> [F64; 3] {
  [linear(hex / 65_536), linear(hex / 256 % 256), linear(hex % 256)]
}

fn linear(byte: Int) -> F64 {
  level = F64(byte) / 255
  if level <= 0.04045 { level / 12.92 } else { ((level + 0.055) / 1.055).pow(2.4) }
}

fn encoded(light: F64) -> F64 {
  255 * if light <= 0.0031308 { light * 12.92 } else { 1.055 * light.pow(1 / 2.4) - 0.055 }
}

// The header and the unrounded channels of a picture whose rows are one pixel high.
pub fn picture_of(passes: [Pass], span: Int) -> (Text, List<F64>) {
  sites = Site.all.filter(site => passes.any(pass => pass.site == site))
  var channels = List<F64>()
  for site in sites {
    colors = day_of(passes, site)
    for pixel in colors.chunks(span) {
      for channel in 0..3 {
        channels.push(encoded(pixel.sum(color => color[channel]) / F64(pixel.size)))
      }
    }
  }

  ("P6\n{channels.size / 3 / sites.size} {sites.size}\n255\n", channels)
}

// The report's indented lines, without their clock times.
pub fn unrequested_lines(passes: [Pass]) -> List<Text> {
  var lines = List<Text>()
  for craft in Craft.all {
    var total = 0, details = List<Text>()
    for site in Site.all {
      asked = marks(passes, site, craft, false)
      given = marks(passes, site, craft, true)
      var start: Int? = none
      for second in 0..=86_400 {
        if second < 86_400 and given[second] and not asked[second] {
          total += 1
          if start is none { start = second }
        } else if start.take() is some(first) {
          details.push("    {site.name} [{first}, {second})")
        }
      }
    }

    if total > 0 { lines += ["  {craft.name}: {total} s"] + details }
  }

  lines
}
