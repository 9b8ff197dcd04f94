// The command: reads a day's passes, reports on them, and writes their picture or their disputes.
part proofs/main

import cli
import file_changes
import io
import system
import ./day { Columns }
import ./destinations { Destinations }
import ./failure { Failure, cannot_write }
import ./listing
import ./picture
import ./places
import ./plan { Plan }
import ./ppm
import ./report
import ./safeguards
import ./schedule { Station }
import ./timeline { Timeline }

// Draws a day of ground-station passes as a PPM picture, with a row for each station. FILE is CSV
// with the columns station, mission, kind (request or grant), start and end (in seconds from the
// start of the day). With no FILE, it reads standard input. A report on standard error names
// the rows, and lists granted time that wasn't requested.
data Options {
  file: cli.File?,
  out: cli.File?,  // save the picture or list here, in place of printing it
  report: cli.File?,  // save the report here, in place of writing it on standard error
  disputes: Bool,  // list who wanted the antenna and who got it, in place of the picture
  span: day.Span = 60,  // the seconds in each pixel column
  row_height: picture.RowHeight = 40,  // the height of each station's row
}

Options is cli.Cli {
  file as "FILE",
  out as "-o --out PICTURE",
  report as "--report REPORT",
  span as "--span SECONDS",
  row_height as "--row-height PIXELS"
}

// Apart from the help, only `save_report` and `write_product` save or print anything.
claim never uses files except [files.read, io.save_or_print, file_changes.create, io.File.add]
claim never uses Stdout except [io.save_or_print, io.write_stdout, print_help, cli.read, cli.report]
claim never uses io.write_stdout except [Destinations.send, cli.read, cli.report]
claim never uses io.save_or_print except [Destinations.send]
claim never uses io.File.add except [destinations.write_in_place]
claim never uses destinations.write_in_place except [Destinations.send]
claim never uses file_changes.create except [Destinations.send, destinations.open_shared_pipe]
claim never uses Destinations.send except [Destinations.save_report, Destinations.write_product]
claim before destinations.write_in_place { file_changes.create returned _ }

// The report comes first, whoever calls `write_product`. The first claim in `run` adds that it went
// to the place that was asked for, but only covers the calls that `run` makes.
claim before Destinations.write_product {
  Stderr.write returned :done or Destinations.save_report returned _
}

fn Options.plan(self) -> Plan {
  Plan {
    input: @file?.path(),
    report: @report?.path(),
    out: @out?.path(),
    product: if @disputes { :list } else { :picture },
  }
}

fn read_input(file: Path?) -> List<u8> { io.reader_or_stdin(file).read_all() }

fn parse(input: [u8]) -> List<Station> {
  text = input.utf8() else fail Failure.invalid("the input isn't UTF-8")
  stations = schedule.read(text) catch e { fail Failure.invalid("line {e.line}: {e.message}") }

  // Viewers refuse a picture with no height.
  if stations.is_empty() { fail Failure.invalid("there are no passes to draw") }
  stations
}

fn timelines_of(stations: [Station]) -> List<Timeline> {
  claim result.size == stations.size
  claim every at, station in stations { result[at] == Timeline.of(station.missions) }

  stations.map(station => Timeline.of(station.missions))
}

// The terms of these claims are in proofs/main.stet, and the numbered rules are in NOTES.md.
fn run(options: Options) {
  // Rule 12: the report comes first, and goes to just the place that was asked for.
  claim before Destinations.write_product { has_reported(options) }
  claim if options.report is none {
    Destinations.save_report never called
  } else {
    Stderr.write never called
  }

  // For rule 12 too, a pipe that takes the report is the one that --report names.
  claim before Destinations.save_report(to, _, path) {
    if to.has_shared_pipe() { file_changes.create(path, _) returned _ }
  }

  // Only the report is printed by `write_stdout`, so a picture's closed pipe still exits with 141.
  claim before io.write_stdout(_) {
    options.report is not none and Destinations.save_report never returned _
  }

  // Rule 11: saved or not, it's the same report, and none is saved until the input is accepted.
  claim before Stderr.write(text) { is_the_report(text) }
  claim before Destinations.save_report(_, text, _) { parse returned _ and is_the_report(text) }

  // Rule 7: the picture shares no regular file with standard error. Nor does the picture or list
  // share one with the report, even one that the report only made when it was saved.
  claim before ppm.Image.write { is_apart_from(options, none) }
  claim before Stderr.write(_) { is_apart_from(options, none) }
  claim before Destinations.write_product {
    if options.report is some(saved) {
      after Destinations.save_report returned _ { is_apart_from(options, saved.path()) }
    }
  }

  // The input is never overwritten. The first two cover each output, however it's written. The
  // other two cover each way to open a file, whatever path it's given.
  claim before Destinations.save_report(_, _, path) { spares_input(options, path) }
  claim before Destinations.write_product { spares_input(options, options.out?.path()) }
  claim before io.save_or_print(path, _) { spares_input(options, path) }
  claim before file_changes.create(path, _) { may_open_in_place(options, path) }

  // The run writes the picture or the list, as it was asked to, of the passes that it was given. So
  // what the other modules claim, such as rules 1 to 5 and 8 to 10, holds of what goes out.
  claim before schedule.read(text) { last read_input returned input and text.bytes == input }
  claim before ppm.Image.write(image, _) { is_the_picture(options, image) }
  claim before listing.write(listed, _) { are_the_stations(listed) }
  claim if options.disputes {
    ppm.Image.write never called and if succeeds { listing.write returned _ }
  } else {
    listing.write never called and if succeeds { ppm.Image.write returned _ }
  }

  plan = options.plan()
  safeguards.check_before_reading(plan)

  input = read_input(plan.input) catch e { fail Failure.cannot_start("{e}") }
  stations = parse(input)
  timelines = timelines_of(stations)

  destinations = Destinations.open(plan)
  destinations.write_report(report.text(stations, timelines))
  safeguards.check_after_report(plan)
  if options.disputes {
    destinations.write_product(add => listing.write(stations, add))
  } else {
    image = picture.draw(timelines, Columns { span: options.span }, options.row_height)
    destinations.write_product(add => image.write(add))
  }
}

// Says why the run stops, and returns its exit code.
fn stop(failure: Failure) -> u8 {
  (exit_code, message): (u8, Str) = match failure {
    :invalid(message) => (1, message)
    :cannot_start(message) => (2, message)
    :write_failed(message) => (3, message)
  }

  io.report(exit_code, "contention: {system.unquoted_line(message)}")
}

// `cli` would print it too, but would end the run with 101 if it were lost.
fn print_help(lines: [LogLine]) -> u8 {
  io.with_stdout(add => for line in lines { add("{line}\n") }) catch e {
    return stop(cannot_write(:help, "{e}"))
  }

  0
}

fn main() -> u8 {
  options = cli.read<Options>("contention", prints_help: false) catch e {
    return if e.reason is :help { print_help(e.help) } else { cli.report(e) }
  }

  run(options) catch failure { return stop(failure) }

  0
}
