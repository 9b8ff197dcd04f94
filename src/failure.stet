// Why a run stops short. Each kind has its own exit code.
import ./plan { Output }

pub type Failure = invalid(Text) | cannot_start(Text) | write_failed(Text)

pub fn cannot_write(output: Output, reason: Str?) -> Failure {
  detail = if reason is some(text) { ": {text}" } else { "" }
  :write_failed("can't write the {output.name}{detail}")
}
