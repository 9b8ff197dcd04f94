// A slow version of the program that looks at every second. It calls none of the real code.
import random

// With few names, passes often meet. These are in order of name.
pub table Site | label: Str {
  sg_2         | "sg 2"
  sg2          | "sg2"
}

pub table Craft | label: Str {
  aqua          | "aqua"
  landsat       | "landsat 9"
  tiros         | "ti\u{301}ros"
}

// Ways to write a name that leave it the same name.
pub type Spelling = plain | shouted | pasted

// A time that's on, or a second away from, one of a few round numbers.
pub data Time { sixth: Sixth, nudge: Nudge }
pub type Sixth = Int where -1 <= it <= 7
pub type Nudge = Int where -1 <= it <= 1

fn Time.second(self) -> Int { @sixth * 14_400 + @nudge }

// Short passes only meet if they're drawn close together.
pub table Rush   | start: Int {
  first_midnight | -900
  morning        | 35_321
  last_midnight  | 85_500
}

pub type Delay = Int where 0 <= it <= 1200
pub type Start = Int where -2000 <= it <= 88_000

pub type When =
  | between(Time, Time)
  | in_rush(Rush, delay: Delay, length: Delay)
  | anywhere(Start, length: Delay)

pub data Pass { site: Site, craft: Craft, is_grant: Bool, when: When, spelling: Spelling }

fn Pass.start(self) -> Int {
  match @when {
    :between(from, to) => min(from.second(), to.second())
    :in_rush(rush, delay, _) => rush.start + delay
    :anywhere(start, _) => start
  }
}

fn Pass.end(self) -> Int {
  match @when {
    :between(from, to) => max(from.second(), to.second())
    :in_rush(_, _, length) | :anywhere(_, length) => @start() + length
  }
}

fn Pass.spell(self, name: Str) -> Text {
  match @spelling {
    :plain => name
    :shouted => name.upper_ascii().replace("I", "İ")
    :pasted => "\u{200b}" + name.replace(" ", "\u{a0}\u{200b} ").replace("i", "ı")
  }
}

// Generated lists are short, and their numbers are small. This is a day of 300 ordinary passes.
pub fn busy_day(seed: Int) -> List<Pass> {
  var rng = random.new(seed), passes = List<Pass>()
  for _ in 0..300 {
    passes.push(Pass {
      site: Site.all[rng.below(2)],
      craft: Craft.all[rng.below(3)],
      is_grant: rng.below(2) == 0,
      when: :anywhere(rng.below(90_000) - 2000, rng.below(1200)),
      spelling: Spelling.all[rng.below(3)],
    })
  }

  passes
}

pub fn csv_of(passes: [Pass]) -> Text {
  var text = "station,mission,kind,start,end\n"
  for pass in passes {
    kind = if pass.is_grant { "grant" } else { "request" }
    names = "{pass.spell(pass.site.label)},{pass.spell(pass.craft.label)}"
    text.add("{names},{kind},{pass.start()},{pass.end()}\n")
  }

  text
}

fn sites_of(passes: [Pass]) -> List<Site> {
  Site.all.filter(site => passes.any(pass => pass.site == site))
}

// For each second of the day, whether the mission has a pass of this kind at the station.
fn marks(passes: [Pass], site: Site, craft: Craft, is_grant: Bool) -> List<Bool> {
  var marked = List.filled(86_400, false)
  for pass in passes {
    if pass.site != site or pass.craft != craft or pass.is_grant != is_grant { continue }
    for second in max(pass.start(), 0)..min(pass.end(), 86_400) { marked[second] = true }
  }

  marked
}

// Each second's color, in linear light.
fn day_of(passes: [Pass], site: Site) -> List<[F64; 3]> {
  asked = Craft.all.map(craft => marks(passes, site, craft, false))
  given = Craft.all.map(craft => marks(passes, site, craft, true))
  [idle, requested, granted, contested] =
    [0x141b26, 0x3f6fb5, 0x9be8c8, 0xff4a1c].map(light_of) else panic("there are four")

  List.filled_by(86_400, second => {
    askers = asked.count(marked => marked[second])
    if askers >= 2 { return contested }
    for craft, marked in asked {
      if marked[second] {
        return if given[craft][second] { granted } else { requested }
      }
    }

    idle
  })
}

fn light_of(hex: Int) -> [F64; 3] {
  [linear(hex / 65_536), linear(hex / 256 % 256), linear(hex % 256)]
}

fn linear(byte: Int) -> F64 {
  level = F64(byte) / 255
  if level <= 0.04045 { level / 12.92 } else { ((level + 0.055) / 1.055).pow(2.4) }
}

fn encoded(light: F64) -> F64 {
  255 * if light <= 0.0031308 { light * 12.92 } else { 1.055 * light.pow(1 / 2.4) - 0.055 }
}

// The unrounded channels of each station's line of pixels.
pub fn rows_of(passes: [Pass], span: Int) -> List<List<F64>> {
  sites_of(passes).map(site => {
    var channels = List<F64>()
    for pixel in day_of(passes, site).chunks(span) {
      for channel in 0..3 {
        channels.push(encoded(pixel.sum(color => color[channel]) / F64(pixel.size)))
      }
    }

    channels
  })
}

pub fn ruler_of(span: Int) -> List<u8> {
  sixth: [u8; 3] = [0x73, 0x7e, 0x90]
  odd: [u8; 3] = [0x3d, 0x46, 0x56]
  even: [u8; 3] = [0x26, 0x2e, 0x3b]
  quarter = [sixth, odd, even, odd, even, odd]
  var line = List<u8>()
  for second in 0..86_400 by span { line.extend(quarter[second % 21_600 / 3600]) }
  line
}

pub fn report_of(passes: [Pass]) -> Text {
  totals(passes) + "\n" + unrequested(passes) + double_booked(passes) + outside(passes)
}

fn site_name(passes: [Pass], site: Site) -> Text {
  first = passes.first_where(pass => pass.site == site) else panic("the site has no pass")
  first.spell(site.label)
}

fn craft_name(passes: [Pass], craft: Craft) -> Text {
  first = passes.first_where(pass => pass.craft == craft) else panic("the craft has no pass")
  first.spell(craft.label)
}

// No name or total here is wider than its heading.
fn totals(passes: [Pass]) -> Text {
  var text = "row  station  requested  granted  contested\n"
  for at, site in sites_of(passes) {
    asked = Craft.all.map(craft => marks(passes, site, craft, false))
    given = Craft.all.map(craft => marks(passes, site, craft, true))
    var requested = 0, granted = 0, contested = 0
    for second in 0..86_400 {
      var askers = 0, is_granted = false
      for craft, marked in asked {
        if marked[second] { askers += 1 }
        if marked[second] and given[craft][second] { is_granted = true }
      }

      if askers >= 1 { requested += 1 }
      if askers >= 2 { contested += 1 }
      if is_granted { granted += 1 }
    }

    name = site_name(passes, site)
    padding = " ".repeat(7 - name.replace("\u{200b}", "").char_count())
    text.add("  {at + 1}  {name}{padding}{"{requested} s".pad_start(11)}")
    text.add("{"{granted} s".pad_start(9)}{"{contested} s".pad_start(11)}\n")
  }

  text
}

fn unrequested(passes: [Pass]) -> Text {
  var text = ""
  for craft in Craft.all {
    var total = 0, details = ""
    for site in Site.all {
      asked = marks(passes, site, craft, false)
      given = marks(passes, site, craft, true)
      var start: Int? = none
      for second in 0..=86_400 {
        if second < 86_400 and given[second] and not asked[second] {
          total += 1
          if start is none { start = second }
        } else if start.take() is some(first) {
          details.add("    {site_name(passes, site)} [{first}, {second}), from {clock(first)}\n")
        }
      }
    }

    if total > 0 {
      text.add("  {craft_name(passes, craft)}: {total} s\n{details}")
    }
  }

  if text.is_empty() { return "All of the day's granted time was requested.\n" }
  "Granted without a request, and left out of the picture:\n{text}"
}

fn double_booked(passes: [Pass]) -> Text {
  var text = ""
  for site in Site.all {
    given = Craft.all.map(craft => marks(passes, site, craft, true))
    var total = 0
    for second in 0..86_400 {
      if given.count(marked => marked[second]) >= 2 { total += 1 }
    }

    if total > 0 { text.add("  {site_name(passes, site)}: {total} s\n") }
  }

  if text.is_empty() { "" } else { "\nGranted to two or more missions at once:\n{text}" }
}

// Cuts the time of day out of std's 1970-01-01T12:34:56Z.
fn clock(second: Int) -> Text { "{Moment.from_seconds(second)}"[11..19] }

fn outside(passes: [Pass]) -> Text {
  count =
    passes.count(pass => pass.start() != pass.end() and (pass.end() <= 0 or pass.start() >= 86_400))
  if count == 0 { return "" }
  noun = if count == 1 { "pass" } else { "passes" }
  "\nLeft out {count} {noun} wholly outside the day, which is [0, 86400).\n"
}

// An entry's outcome, and each mission's part in it, which is "" if it has none.
data Verdict { outcome: Str, parts: [Str; 3] }

fn verdict_at(asked: [List<Bool>], given: [List<Bool>], second: Int) -> Verdict? {
  crafts = [0, 1, 2]
  if crafts.count(craft => asked[craft][second] or given[craft][second]) < 2 { return none }

  var parts: [Str; 3] = ["", "", ""]
  for craft in crafts {
    has_another = crafts.any(other => other != craft and given[other][second])
    parts[craft] = match (asked[craft][second], given[craft][second], has_another) {
      (true, true, false) => "won"
      (true, false, true) => "lost"
      (true, false, false) => "waiting"
      (true, true, true) => "double-booked"
      (false, true, _) => "taken"
      (false, false, _) => ""
    }
  }

  outcome = match crafts.filter(craft => given[craft][second]) {
    [] => "open"
    [only] => if asked[only][second] { "settled" } else { "misgranted" }
    else => "double-booked"
  }

  Verdict { outcome, parts }
}

pub fn list_of(passes: [Pass]) -> Text {
  var text = "", totals = Map<(Int, Text), Int>()
  for site in Site.all {
    asked = Craft.all.map(craft => marks(passes, site, craft, false))
    given = Craft.all.map(craft => marks(passes, site, craft, true))
    var start = 0, before: Verdict? = none
    for second in 0..=86_400 {
      now = if second < 86_400 { verdict_at(asked, given, second) } else { none }
      if now == before { continue }
      if before is some(verdict) {
        text.add("{site_name(passes, site)} [{start}, {second}), from {clock(start)}, ")
        text.add("{second - start} s: {verdict.outcome}\n")
        for craft, part in verdict.parts {
          if part == "" { continue }
          text.add("  {craft_name(passes, Craft.all[craft])}: {part}\n")
          totals.get_or_insert((craft, part), 0) += second - start
        }
      }

      start = second
      before = now
    }
  }

  if text.is_empty() { return "No disputes.\n" }
  text.add("\nBy mission:\n")
  for at, craft in Craft.all {
    if not totals.any((key, _) => key.0 == at) { continue }
    sums = ["won", "lost", "waiting", "double-booked", "taken"].map(
      part => "{totals.get((at, part)) else 0} s {part}"
    )
    text.add("  {craft_name(passes, craft)}: {sums.join(", ")}\n")
  }

  text
}
