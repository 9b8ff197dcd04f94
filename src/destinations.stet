// Sends the report, and then the picture or list, to the places that the plan names.
import file_changes
import io
import ./failure { cannot_write }
import ./places
import ./plan { Output, Plan }

// A named pipe's reader stops when it's closed, and to open it again would wait for another reader.
// So a pipe that takes both outputs is opened once, and kept here.
pub type Destinations { plan: Plan, shared_pipe: io.File? }

pub spec fn Destinations.has_shared_pipe(self) -> Bool { @shared_pipe is not none }

pub fn Destinations.open(plan: Plan) -> Destinations {
  shared_pipe = open_shared_pipe(plan) catch e { fail cannot_write(:report, "{e}") }
  Destinations { plan, shared_pipe }
}

fn open_shared_pipe(plan: Plan) -> io.File? {
  (report, out) = (try plan.report, try plan.out)

  // Standard output stays open anyway.
  if places.is_stdout(report) or places.is_stdout(out) { return none }
  if places.is_one_pipe(report, out) { file_changes.create(report, durable: false) } else { none }
}

pub fn Destinations.write_report(self, text: Str) {
  if @plan.report is some(path) {
    @save_report(text, path) catch e { fail cannot_write(:report, "{e}") }
  } else if Stderr.write(text) is not :done {
    fail cannot_write(:report, none)
  }
}

fn Destinations.save_report(self, text: Str, path: Path) {
  claim if succeeds {
    if @shared_pipe is none {
      io.write_stdout(text) returned _ or io.save_or_print(path, _) returned _
    } else {
      io.File.add(_, text) returned _
    }
  }

  claim file_changes.create never called

  @send(:report, path, add => add(text))
}

// Writes what `fill` adds, as the picture or the list.
pub fn Destinations.write_product(self, fill: fn(fn([u8]) fails io.Error) fails io.Error) {
  @send(@plan.product, @plan.out, fill) catch e { fail cannot_write(@plan.product, "{e}") }
}

// This alone chooses how an output is written. With no path, it's printed.
fn Destinations.send(
  self,
  output: Output,
  path: Path?,
  fill: fn(fn([u8]) fails io.Error) fails io.Error,
) {
  if @shared_pipe is some(pipe) {
    write_in_place(pipe, fill)
  } else if output is :report and path is some(name) and places.is_stdout(name) {
    // On a closed pipe `save_or_print` would end the run quietly, with no word of the lost picture.
    fill(bytes => io.write_stdout(bytes))
  } else if output is :list and path is some(name) and places.is_unknown_device(name) {
    // `save_or_print` takes a terminal, but fails on a device such as /dev/zero.
    write_in_place(file_changes.create(name, durable: false), fill)
  } else {
    io.save_or_print(path, fill)
  }
}

// Writes what `fill` adds in large pieces, as `save_or_print` does.
fn write_in_place(file: io.File, fill: fn(fn([u8]) fails io.Error) fails io.Error) {
  var pending = List<u8>()
  fill(bytes => {
    pending.extend(bytes)
    if pending.size >= 65_536 {
      file.add(pending)
      pending.clear()
    }
  })

  file.add(pending)
}
