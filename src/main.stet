// The command: reads a day's passes, reports on them, and writes their picture or their disputes.
import cli
import file_changes
import file_details
import io
import system
import ./day { Columns }
import ./listing
import ./picture
import ./ppm
import ./report
import ./schedule { Station }
import ./timeline { Timeline }

// Draws a day of ground-station passes as a PPM picture, with a row for each station. FILE is CSV
// with the columns station, mission, kind (request or grant), start and end (in seconds from the
// start of the day). With no FILE, it reads standard input. A report on standard error names
// the rows, and lists granted time that wasn't requested.
data Options {
  file: cli.File?,
  out: cli.File?,  // save the picture or list here, in place of printing it
  report: cli.File?,  // save the report here, in place of writing it on standard error
  disputes: Bool,  // list who wanted the antenna and who got it, in place of the picture
  span: day.Span = 60,  // the seconds in each pixel column
  row_height: picture.RowHeight = 40,  // the height of each station's row
}

Options is cli.Cli {
  file as "FILE",
  out as "-o --out PICTURE",
  report as "--report REPORT",
  span as "--span SECONDS",
  row_height as "--row-height PIXELS"
}

// Apart from the help and the report, output only goes out by `write_product`, after the report.
claim never uses files except [files.read, io.save_or_print, file_changes.create, io.File.add]
claim never uses Stdout except [io.save_or_print, io.write_stdout, print_help, cli.read, cli.report]
claim never uses io.write_stdout except [save_report, cli.read, cli.report]
claim never uses io.save_or_print except [save_report, write_product]
claim never uses io.File.add except [save_report, write_product]
claim never uses file_changes.create except [open_shared_pipe, write_product]
claim before write_product { Stderr.write returned :done or save_report returned _ }
claim before io.File.add(_, _) { file_changes.create returned _ }

type Failure = invalid(Text) | cannot_start(Text) | write_failed(Text)

// What the run writes, as messages call it.
type Product = picture | list

fn read_input(file: Path?) -> List<u8> { io.reader_or_stdin(file).read_all() }

// Fails if the product would go to the input's file or the report's.
fn protect_files(options: Options, product: Product) {
  protect_input(options.file?.path(), options.out?.path(), product.name)
  protect_report(options.out?.path(), options.report?.path(), product)
}

// Fails if the output that messages call `name` would go to the file that the passes come from.
// With no path, each is a standard stream, which may have been redirected to a file.
fn protect_input(file: Path?, out: Path?, name: Str) {
  input = stat_input(file) catch e { fail Failure.cannot_start("{e}") }
  output = stat_output(out, name)

  // A terminal or a socket is often both, and keeps nothing that could be lost.
  if input is some(source) and source.kind is not :char_device | :socket {
    if output is some(target) and source.is_same_file(target) {
      fail Failure.cannot_start("the {name} would overwrite the input")
    }
  }
}

// Fails if the product would go to the same regular file as the report. With no path for the
// report, that's the file that standard error was redirected to. No picture may share that one.
fn protect_report(out: Path?, report_file: Path?, product: Product) {
  is_shared = if stat_output(out, product.name) is some(target) {
    if product is :picture and report_file is not none { protect_picture(target) }
    target.kind is :file and stat_report(report_file) is some(log) and log.is_same_file(target)
  } else {
    out is some(first) and report_file is some(second) and is_same_place(first, second)
  }

  if is_shared {
    fail Failure.cannot_start("the {product.name} and the report would go to the same file")
  }
}

// Fails if the picture's destination is the regular file that standard error was redirected to.
// Even with no report there, the system may write a warning, and no viewer would open the picture.
fn protect_picture(target: io.Stat) {
  if target.kind is :file and stat_stderr() is some(log) and log.is_same_file(target) {
    fail Failure.cannot_start("the picture and standard error would go to the same file")
  }
}

// Whether saves to these paths would make one file, which needn't exist yet. If a path can't be
// followed, saving to it fails and says why.
fn is_same_place(first: Path, second: Path) -> Bool {
  {
    (a, b) = (file_details.resolve_link(first), file_details.resolve_link(second))
    io.is_within(a, b) and io.is_within(b, a)
  } catch _ {
    false
  }
}

fn stat_input(file: Path?) -> io.Stat? {
  if file is some(path) { return io.stat(path) }

  // Stdin only describes a file that's unread and read-only, but needs no help from /dev.
  if Stdin.stat_file() is :ok(stat) { stat } else { stat_stream("/dev/stdin") }
}

fn stat_output(out: Path?, name: Str) -> io.Stat? {
  path = out else return stat_stream("/dev/stdout")
  io.stat(path) catch e { fail Failure.write_failed("can't write the {name}: {e}") }
}

fn stat_report(report_file: Path?) -> io.Stat? {
  path = report_file else return stat_stderr()
  io.stat(path) catch e { fail Failure.write_failed("can't write the report: {e}") }
}

fn stat_stderr() -> io.Stat? { stat_stream("/dev/stderr") }

// A stream works even where its name can't be looked at, so that doesn't stop the run.
fn stat_stream(name: Path) -> io.Stat? {
  io.stat(name) catch _ { none }
}

// Only a standard stream can be asked whether it's a terminal, so a path to any other character
// device counts as one, apart from /dev/null.
fn leads_to_terminal(out: Path?) -> Bool {
  path = out else return Terminal.is_terminal(:output)
  if is_stdout(path) { Terminal.is_terminal(:output) } else { is_device(path) }
}

fn is_stdout(path: Path) -> Bool {
  path.display() == "/dev/stdout" or path.display() == "/dev/fd/1"
}

// Whether it's a character device, apart from standard output and /dev/null.
fn is_device(path: Path) -> Bool {
  if is_stdout(path) or path.display() == "/dev/null" { return false }

  // If the path can't be looked at, saving to it fails and says why.
  target = io.stat(path) catch _ { return false }
  target is some(stat) and stat.kind is :char_device
}

fn parse(input: [u8]) -> List<Station> {
  text = input.utf8() else fail Failure.invalid("the input isn't UTF-8")
  stations = schedule.read(text) catch e { fail Failure.invalid("line {e.line}: {e.message}") }

  // Viewers refuse a picture with no height.
  if stations.is_empty() { fail Failure.invalid("there are no passes to draw") }
  stations
}

fn timelines_of(stations: [Station]) -> List<Timeline> {
  claim result.size == stations.size
  claim every at, station in stations { result[at] == Timeline.of(station.missions) }

  stations.map(station => Timeline.of(station.missions))
}

// Opens the report's pipe if `out` names it too, so that one opening serves both. A named pipe's
// reader stops when it's closed, and to open it again would wait for another reader.
fn open_shared_pipe(out: Path?, report_file: Path?) -> io.File? {
  (first, second) = (try report_file, try out)

  // Standard output stays open anyway.
  if is_stdout(first) or is_stdout(second) or not is_one_pipe(first, second) { return none }
  file_changes.create(first, durable: false) catch e {
    fail Failure.write_failed("can't write the report: {e}")
  }
}

// If a path can't be looked at, saving to it fails and says why.
fn is_one_pipe(first: Path, second: Path) -> Bool {
  (io.stat(first) is some(stat) and stat.kind is :pipe and io.is_same_file(first, second)) catch _ {
    false
  }
}

fn write_report(text: Str, report_file: Path?, pipe: io.File?) {
  if report_file is some(path) {
    save_report(text, path, pipe) catch e {
      fail Failure.write_failed("can't write the report: {e}")
    }
  } else if Stderr.write(text) is not :done {
    fail Failure.write_failed("can't write the report")
  }
}

fn save_report(text: Str, path: Path, pipe: io.File?) {
  claim if succeeds {
    if pipe is none {
      io.write_stdout(text) returned _ or io.save_or_print(path, _) returned _
    } else {
      io.File.add(_, text) returned _
    }
  }

  if pipe is some(opened) {
    opened.add(text)
  } else if is_stdout(path) {
    // On a closed pipe `save_or_print` would end the run quietly, with no word of the lost picture.
    io.write_stdout(text)
  } else {
    io.save_or_print(path, add => add(text))
  }
}

// Writes what `fill` adds in large pieces, as `save_or_print` does.
fn add_buffered(pipe: io.File, fill: fn(fn([u8]) fails io.Error) fails io.Error) {
  var pending = List<u8>()
  fill(bytes => {
    pending.extend(bytes)
    if pending.size >= 65_536 {
      pipe.add(pending)
      pending.clear()
    }
  })

  pipe.add(pending)
}

fn write_picture(image: ppm.Image, out: Path?, pipe: io.File?) {
  if pipe is some(opened) {
    add_buffered(opened, add => image.write(add))
  } else {
    io.save_or_print(out, add => image.write(add))
  }
}

fn write_list(stations: [Station], out: Path?, pipe: io.File?) {
  if pipe is some(opened) {
    add_buffered(opened, add => listing.write(stations, add))
  } else if out is some(path) and is_device(path) {
    // `save_or_print` takes a terminal, but fails on a device such as /dev/zero.
    var device = file_changes.create(path, durable: false)
    listing.write(stations, bytes => device.add(bytes))
  } else {
    io.save_or_print(out, add => listing.write(stations, add))
  }
}

fn write_product(
  stations: [Station],
  timelines: [Timeline],
  options: Options,
  product: Product,
  pipe: io.File?,
) {
  match product {
    :picture => {
      image = picture.draw(timelines, Columns { span: options.span }, options.row_height)
      write_picture(image, options.out?.path(), pipe)
    }
    :list => write_list(stations, options.out?.path(), pipe)
  }
}

fn run(options: Options) {
  // No picture or list goes out unless the report has, to the place that was asked for.
  claim before write_product {
    if options.report is some(saved) {
      save_report(_, saved.path()) returned _
    } else {
      Stderr.write returned :done
    }
  }

  claim before save_report(_, path, pipe) {
    pipe is none or file_changes.create(path, _) returned _
  }

  // The report goes to just one of the two.
  claim if options.report is none { save_report never called } else { Stderr.write never called }

  // However the passes arrive, each destination has been compared with their source.
  claim before io.save_or_print(out, _) { protect_input(options.file?.path(), out, _) returned _ }
  claim before save_report(_, path) { protect_input(options.file?.path(), path, _) returned _ }
  claim before write_product {
    protect_input(options.file?.path(), options.out?.path(), _) returned _
  }

  // Nothing is written in place but a pipe that -o names, or a device that takes the list.
  claim before file_changes.create(path, _) {
    (options.out is some(out) and last is_one_pipe(path, out.path()) returned true)
      or (options.disputes
        and protect_input(options.file?.path(), path, _) returned _
        and last is_device(path) returned true)
  }

  // The report isn't written to a regular file that the picture or list is going to.
  claim before Stderr.write(_) {
    last stat_output(options.out?.path(), _) returned output
      and if output is some(target) and target.kind is :file {
        last stat_report returned errors and not (errors is some(log) and log.is_same_file(target))
      }
  }

  // Nor does the picture or list go to the file that a saved report turned out to be in.
  claim before write_product {
    if options.report is some(saved) {
      after save_report returned _ {
        last stat_output(options.out?.path(), _) returned output
          and if output is some(target) and target.kind is :file {
            last stat_report(saved.path()) returned kept
              and not (kept is some(log) and log.is_same_file(target))
          }
      }
    }
  }

  // Whatever may be written on standard error, the picture doesn't go to its regular file.
  claim before ppm.Image.write {
    last stat_output(options.out?.path(), _) returned output
      and if output is some(target) and target.kind is :file {
        last stat_stderr returned errors and not (errors is some(log) and log.is_same_file(target))
      }
  }

  // What goes to standard error is the report on the stations that were read.
  claim before Stderr.write(written) {
    last schedule.read returned stations
      and written == report.text(stations, timelines_of(stations))
  }

  // What's saved in its place is that same text, so nothing is saved until the input is accepted.
  claim before save_report(written, _) {
    parse returned _
      and last schedule.read returned stations
      and written == report.text(stations, timelines_of(stations))
  }

  // The picture is of those same stations, in the same order, at the size that was asked for.
  claim before ppm.Image.write(image, _) {
    last schedule.read returned stations
      and image
        == picture.draw(timelines_of(stations), Columns { span: options.span }, options.row_height)
  }

  // So is the list.
  claim before listing.write(listed, _) {
    last schedule.read returned stations and listed == stations
  }

  claim before schedule.read(text) { last read_input returned input and text.bytes == input }
  claim if options.disputes {
    ppm.Image.write never called and if succeeds { listing.write returned _ }
  } else {
    listing.write never called and if succeeds { ppm.Image.write returned _ }
  }

  if options.report is some(saved) { protect_input(options.file?.path(), saved.path(), "report") }

  product: Product = if options.disputes { :list } else { :picture }
  if product is :picture and leads_to_terminal(options.out?.path()) {
    fail Failure.cannot_start("a picture can't be printed on a terminal, so use -o PICTURE")
  }

  // With --report, an -o that can't be looked at fails below, once the report has been saved.
  protect_files(options, product) catch :write_failed(message) {
    if options.report is none { fail Failure.write_failed(message) }
  }

  input = read_input(options.file?.path()) catch e { fail Failure.cannot_start("{e}") }
  stations = parse(input)
  timelines = timelines_of(stations)
  pipe = open_shared_pipe(options.out?.path(), options.report?.path())
  write_report(report.text(stations, timelines), options.report?.path(), pipe)

  // Two names may only now turn out to be one file, as on a disk that ignores case.
  if options.report is not none {
    protect_files(options, product) catch :cannot_start(why) {
      fail Failure.write_failed("can't write the {product.name}: {why}")
    }
  }

  write_product(stations, timelines, options, product, pipe) catch e {
    fail Failure.write_failed("can't write the {product.name}: {e}")
  }
}

fn stop(exit_code: u8, message: Str) -> u8 {
  io.report(exit_code, "contention: {system.unquoted_line(message)}")
}

// `cli` would print it too, but would end the run with 101 if it were lost.
fn print_help(lines: [LogLine]) -> u8 {
  io.with_stdout(add => for line in lines { add("{line}\n") }) catch e {
    return stop(3, "can't write the help: {e}")
  }

  0
}

fn main() -> u8 {
  options = cli.read<Options>("contention", prints_help: false) catch e {
    return if e.reason is :help { print_help(e.help) } else { cli.report(e) }
  }

  run(options) catch failure {
    return match failure {
      :invalid(message) => stop(1, message)
      :cannot_start(message) => stop(2, message)
      :write_failed(message) => stop(3, message)
    }
  }

  0
}
