// Stops a run whose output would spoil its input, another of its outputs or a terminal.
import io
import ./failure { Failure, cannot_write }
import ./places
import ./plan { Output, Plan }

pub fn check_before_reading(plan: Plan) {
  if plan.report is some(path) and clash_with_input(plan.input, path, :report) is some(reason) {
    fail Failure.cannot_start(reason)
  }

  if plan.product is :picture and places.may_be_terminal(plan.out) {
    fail Failure.cannot_start("a picture can't be printed on a terminal, so use -o PICTURE")
  }

  match verdict_on_product(plan) {
    :clear => {}
    :clash(reason) => fail Failure.cannot_start(reason)
    // A report is saved whatever becomes of the product, so that run stops at the next check.
    :unseen(failure) => if plan.report is none { fail failure }
  }
}

// Once the report is saved, two names may turn out to be one file, as on a disk that ignores case.
pub fn check_after_report(plan: Plan) {
  if plan.report is none { return }

  match verdict_on_product(plan) {
    :clear => {}
    :clash(reason) => fail cannot_write(plan.product, reason)
    :unseen(failure) => fail failure
  }
}

// Whether the picture or list may go where it was sent.
type Verdict =
  | clear
  | clash(Text)      // It mustn't, for this reason.
  | unseen(Failure)  // There's no telling, since an output's path can't be looked at.

fn verdict_on_product(plan: Plan) -> Verdict {
  clash = {
    clash_with_input(plan.input, plan.out, plan.product) else clash_with_logs(plan)
  } catch failure {
    return :unseen(failure)
  }

  if clash is some(reason) { :clash(reason) } else { :clear }
}

// Returns a reason to stop if the output would go to the file that the passes come from, or if that
// file can't be looked at.
fn clash_with_input(input: Path?, path: Path?, output: Output) -> Text? {
  source = stat_input(input) catch e { return "{e}" }
  target = stat_output(path, output)

  // A terminal or a socket is often both, and keeps nothing that could be lost.
  if source is some(stat) and stat.kind is not :char_device | :socket and is_same(stat, target) {
    return "the {output.name} would overwrite the input"
  }

  none
}

// Returns a reason to stop if the product would share a file with the report or with warnings.
fn clash_with_logs(plan: Plan) -> Text? {
  target = stat_output(plan.out, plan.product)
  if has_warnings_in_picture(plan, target) {
    "the picture and standard error would go to the same file"
  } else if has_report_in_product(plan, target) {
    "the {plan.product.name} and the report would go to the same file"
  } else {
    none
  }
}

// Even with the report saved elsewhere, the system may write a warning on standard error, and no
// viewer would open a picture that had one in it.
fn has_warnings_in_picture(plan: Plan, target: io.Stat?) -> Bool {
  plan.product is :picture and plan.report is not none and is_log_file(target, none)
}

fn has_report_in_product(plan: Plan, target: io.Stat?) -> Bool {
  if target is not none { return is_log_file(target, plan.report) }

  // The product's file doesn't exist yet, so only the names can be compared.
  plan.out is some(out) and plan.report is some(report) and places.is_same_place(out, report)
}

fn is_log_file(target: io.Stat?, log: Path?) -> Bool {
  target is some(stat) and stat.kind is :file and is_same(stat, stat_log(log))
}

fn is_same(stat: io.Stat, other: io.Stat?) -> Bool {
  other is some(found) and found.is_same_file(stat)
}

fn stat_input(input: Path?) -> io.Stat? {
  if input is some(path) { return io.stat(path) }

  // Stdin only describes a file that's unread and read-only, but needs no help from /dev.
  if Stdin.stat_file() is :ok(stat) { stat } else { stat_stream("/dev/stdin") }
}

fn stat_output(out: Path?, output: Output) -> io.Stat? {
  if out is some(path) { stat_named(path, output) } else { stat_stream("/dev/stdout") }
}

// A log is the saved report, or with no path, standard error.
fn stat_log(log: Path?) -> io.Stat? {
  if log is some(path) { stat_named(path, :report) } else { stat_stream("/dev/stderr") }
}

fn stat_named(path: Path, output: Output) -> io.Stat? {
  io.stat(path) catch e { fail cannot_write(output, "{e}") }
}

// A stream works even where its name can't be looked at, so that doesn't stop the run.
fn stat_stream(name: Path) -> io.Stat? {
  io.stat(name) catch _ { none }
}
