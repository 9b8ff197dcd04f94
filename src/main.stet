// The command: reads a day's passes, reports on them, and writes their picture or their disputes.
import cli
import file_changes
import io
import system
import ./day { Columns }
import ./destinations { Destinations }
import ./failure { Failure, cannot_write }
import ./listing
import ./picture
import ./places
import ./plan { Plan }
import ./ppm
import ./report
import ./safeguards
import ./schedule { Station }
import ./timeline { Timeline }

// Draws a day of ground-station passes as a PPM picture, with a row for each station. FILE is CSV
// with the columns station, mission, kind (request or grant), start and end (in seconds from the
// start of the day). With no FILE, it reads standard input. A report on standard error names
// the rows, and lists granted time that wasn't requested.
data Options {
  file: cli.File?,
  out: cli.File?,  // save the picture or list here, in place of printing it
  report: cli.File?,  // save the report here, in place of writing it on standard error
  disputes: Bool,  // list who wanted the antenna and who got it, in place of the picture
  span: day.Span = 60,  // the seconds in each pixel column
  row_height: picture.RowHeight = 40,  // the height of each station's row
}

Options is cli.Cli {
  file as "FILE",
  out as "-o --out PICTURE",
  report as "--report REPORT",
  span as "--span SECONDS",
  row_height as "--row-height PIXELS"
}

// Apart from the help and the report, output only goes out by `write_product`, after the report.
claim never uses files except [files.read, io.save_or_print, file_changes.create, io.File.add]
claim never uses Stdout except [io.save_or_print, io.write_stdout, print_help, cli.read, cli.report]
claim never uses io.write_stdout except [Destinations.send, cli.read, cli.report]
claim never uses io.save_or_print except [Destinations.send]
claim never uses io.File.add except [Destinations.send]
claim never uses file_changes.create except [Destinations.send, destinations.open_shared_pipe]
claim never uses Destinations.send except [Destinations.save_report, Destinations.write_product]

claim before Destinations.write_product {
  Stderr.write returned :done or Destinations.save_report returned _
}

claim before io.File.add(_, _) { file_changes.create returned _ }

fn Options.plan(self) -> Plan {
  Plan {
    input: @file?.path(),
    report: @report?.path(),
    out: @out?.path(),
    product: if @disputes { :list } else { :picture },
  }
}

fn read_input(file: Path?) -> List<u8> { io.reader_or_stdin(file).read_all() }

fn parse(input: [u8]) -> List<Station> {
  text = input.utf8() else fail Failure.invalid("the input isn't UTF-8")
  stations = schedule.read(text) catch e { fail Failure.invalid("line {e.line}: {e.message}") }

  // Viewers refuse a picture with no height.
  if stations.is_empty() { fail Failure.invalid("there are no passes to draw") }
  stations
}

fn timelines_of(stations: [Station]) -> List<Timeline> {
  claim result.size == stations.size
  claim every at, station in stations { result[at] == Timeline.of(station.missions) }

  stations.map(station => Timeline.of(station.missions))
}

fn run(options: Options) {
  // No picture or list goes out unless the report has, to the place that was asked for.
  claim before Destinations.write_product {
    if options.report is some(saved) {
      Destinations.save_report(_, _, saved.path()) returned _
    } else {
      Stderr.write returned :done
    }
  }

  claim before Destinations.save_report(to, _, path) {
    not to.has_shared_pipe() or file_changes.create(path, _) returned _
  }

  // The report goes to just one of the two.
  claim if options.report is none {
    Destinations.save_report never called
  } else {
    Stderr.write never called
  }

  // Only a report that's being saved is printed at once.
  claim before io.write_stdout(_) {
    options.report is not none and Destinations.save_report never returned _
  }

  // However the passes arrive, each destination has been compared with their source.
  claim before io.save_or_print(out, _) {
    safeguards.clash_with_input(options.file?.path(), out, _) returned none
  }

  claim before Destinations.save_report(_, _, path) {
    safeguards.clash_with_input(options.file?.path(), path, _) returned none
  }

  claim before Destinations.write_product {
    safeguards.clash_with_input(options.file?.path(), options.out?.path(), _) returned none
  }

  // Nothing is written in place but a pipe that -o names, or a device that takes the list.
  claim before file_changes.create(path, _) {
    (options.out is some(out) and last places.is_one_pipe(path, out.path()) returned true)
      or (options.disputes
        and safeguards.clash_with_input(options.file?.path(), path, _) returned none
        and last places.is_unknown_device(path) returned true)
  }

  // The report isn't written to a regular file that the picture or list is going to.
  claim before Stderr.write(_) {
    last safeguards.stat_output(options.out?.path(), _) returned output
      and if output is some(target) and target.kind is :file {
        last safeguards.stat_log(none) returned errors
          and not (errors is some(log) and log.is_same_file(target))
      }
  }

  // Nor does the picture or list go to the file that a saved report turned out to be in.
  claim before Destinations.write_product {
    if options.report is some(saved) {
      after Destinations.save_report returned _ {
        last safeguards.stat_output(options.out?.path(), _) returned output
          and if output is some(target) and target.kind is :file {
            last safeguards.stat_log(saved.path()) returned kept
              and not (kept is some(log) and log.is_same_file(target))
          }
      }
    }
  }

  // Whatever may be written on standard error, the picture doesn't go to its regular file.
  claim before ppm.Image.write {
    last safeguards.stat_output(options.out?.path(), _) returned output
      and if output is some(target) and target.kind is :file {
        last safeguards.stat_log(none) returned errors
          and not (errors is some(log) and log.is_same_file(target))
      }
  }

  // What goes to standard error is the report on the stations that were read.
  claim before Stderr.write(written) {
    last schedule.read returned stations
      and written == report.text(stations, timelines_of(stations))
  }

  // What's saved in its place is that same text, so nothing is saved until the input is accepted.
  claim before Destinations.save_report(_, written, _) {
    parse returned _
      and last schedule.read returned stations
      and written == report.text(stations, timelines_of(stations))
  }

  // The picture is of those same stations, in the same order, at the size that was asked for.
  claim before ppm.Image.write(image, _) {
    last schedule.read returned stations
      and image
        == picture.draw(timelines_of(stations), Columns { span: options.span }, options.row_height)
  }

  // So is the list.
  claim before listing.write(listed, _) {
    last schedule.read returned stations and listed == stations
  }

  claim before schedule.read(text) { last read_input returned input and text.bytes == input }
  claim if options.disputes {
    ppm.Image.write never called and if succeeds { listing.write returned _ }
  } else {
    listing.write never called and if succeeds { ppm.Image.write returned _ }
  }

  plan = options.plan()
  safeguards.check_before_reading(plan)

  input = read_input(plan.input) catch e { fail Failure.cannot_start("{e}") }
  stations = parse(input)
  timelines = timelines_of(stations)

  destinations = Destinations.open(plan)
  destinations.write_report(report.text(stations, timelines))
  safeguards.check_after_report(plan)
  if options.disputes {
    destinations.write_product(add => listing.write(stations, add))
  } else {
    image = picture.draw(timelines, Columns { span: options.span }, options.row_height)
    destinations.write_product(add => image.write(add))
  }
}

// Says why the run stops, and returns its exit code.
fn stop(failure: Failure) -> u8 {
  (exit_code, message): (u8, Str) = match failure {
    :invalid(message) => (1, message)
    :cannot_start(message) => (2, message)
    :write_failed(message) => (3, message)
  }

  io.report(exit_code, "contention: {system.unquoted_line(message)}")
}

// `cli` would print it too, but would end the run with 101 if it were lost.
fn print_help(lines: [LogLine]) -> u8 {
  io.with_stdout(add => for line in lines { add("{line}\n") }) catch e {
    return stop(cannot_write(:help, "{e}"))
  }

  0
}

fn main() -> u8 {
  options = cli.read<Options>("contention", prints_help: false) catch e {
    return if e.reason is :help { print_help(e.help) } else { cli.report(e) }
  }

  run(options) catch failure { return stop(failure) }

  0
}
