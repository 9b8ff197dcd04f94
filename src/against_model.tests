// Compares all that the command writes with the slow model in model.tests.
import server/scenarios { CommandResult, read_file, read_file_bytes, run_command }
import ./day
import ./main { with_tool }
import ./model

fn expect_model(all_passes: [model.Pass], span: Int, row_height: Int) {
  rows = model.rows_of(all_passes, span)
  ruler = model.ruler_of(span)
  report = model.report_of(all_passes)
  list = model.list_of(all_passes)
  with_tool(() => {
    expect run_command(
      "--span {span} --row-height {row_height} --disputes",
      input: model.csv_of(all_passes),
    ) == CommandResult { stdout: list, stderr: report }

    expect run_command("--disputes --report report.txt", input: model.csv_of(all_passes))
      == CommandResult { stdout: list }
    expect read_file("report.txt") == report

    expect run_command(
      "--span {span} --row-height {row_height} -o day.ppm",
      input: model.csv_of(all_passes),
    ) == CommandResult { stderr: report }

    file = read_file_bytes("day.ppm") else panic("no picture was saved")
    pixels = file.strip_prefix("P6\n{ruler.size / 3} {rows.size * row_height}\n255\n")
      else panic("the header is wrong")
    expect pixels.size == rows.size * row_height * ruler.size

    for row, channels in rows {
      lines = pixels[row * row_height * ruler.size..][..row_height * ruler.size]
      top = lines[..ruler.size]

      // Rounding to a byte accounts for 0.5, and the program's F32s for a little more.
      expect channels.size == top.size
      for at, channel in channels { expect (F64(top[at]) - channel).abs() <= 0.501 }

      for line in 0..row_height {
        is_ruler = (row_height - line) * 10 <= row_height
        expect lines[line * ruler.size..][..ruler.size] == if is_ruler { ruler[..] } else { top }
      }
    }
  })
}

// Spans whose boundaries fall on the model's round times, beside them and well away from them.
table ModelSpan | seconds: Int {
  second        | 1
  few           | 7
  minute        | 60
  odd           | 997
  short         | 14_399
  sixth         | 14_400
  long          | 14_401
  whole         | 86_400
}

// test/large.sh has the tallest row in the widest picture.
type ModelHeight = Int where 1 <= it <= 25

test "the picture, the list and the report match a model that looks at every second" (
  first: model.Pass,
  others: List<model.Pass>,
  span: ModelSpan,
  row_height: ModelHeight,
) with scenarios {
  set_time_limit(120s)
  expect_model([first] + others, span.seconds, row_height)
}

test "a busy day of ordinary passes matches the model, at any span" (
  seed: Int,
  span: day.Span,
  row_height: ModelHeight,
) with scenarios {
  set_time_limit(120s)
  expect_model(model.busy_day(seed), span, row_height)
}

test "the narrowest spans and the tallest rows match the model" with scenarios {
  set_time_limit(120s)
  (span, row_height) = each((1, 10), (2, 9), (59, 19), (60, 40), (3601, 1000))
  expect_model(model.busy_day(1), span, row_height)
}
