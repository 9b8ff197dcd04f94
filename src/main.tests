// The command's main jobs and its options. These tests run the real main on a simulated machine,
// and other modules' tests do so too, with the helpers here.
import server/scenarios { CommandResult, read_file, read_file_bytes, run_command }
import ./helpers { header, one_dispute, two_stations }

// Runs the scene on a machine whose day.csv holds `two_stations`.
pub fn with_tool(scene: fn()) {
  scenarios.run(main, autostart: false, files: [("day.csv", two_stations)], scene)
}

pub fn refusal(exit_code: Int, message: Str) -> CommandResult {
  CommandResult { exit_code, stderr: "contention: {message}\n" }
}

// Returns the option that asks for a picture or a list, and its name. The test runs once for each.
pub fn each_product() -> (Text, Text) { each(("", "picture"), ("--disputes", "list")) }

// Returns the list for this input, in which all granted time has to have been requested.
pub fn list_if_all_requested(input: Str) -> Text {
  result = run_command("--disputes", input: input)
  expect result.exit_code == 0
  expect result.stderr.ends_with("All of the day's granted time was requested.\n")
  result.stdout
}

test "the picture has a row for each station and a column for each span" with scenarios {
  idle: List<u8> = [0x14, 0x1b, 0x26]
  requested: List<u8> = [0x3f, 0x6f, 0xb5]
  granted: List<u8> = [0x9b, 0xe8, 0xc8]
  contested: List<u8> = [0xff, 0x4a, 0x1c]
  kiruna = concat([requested, contested, idle, idle])
  troll = concat([idle, idle, idle, granted])

  with_tool(() => {
    expect run_command("day.csv --span 21600 --row-height 2 -o day.ppm").exit_code == 0
    expect read_file_bytes("day.ppm") == concat(["P6\n4 4\n255\n", kiruna, kiruna, troll, troll])
  })
}

test "a printed picture blends its colors, and its last column may be short" with scenarios {
  rows = """
    Troll,Aqua,request,29000,33000
    Troll,Terra,request,32000,34200
    Troll,Aqua,grant,29500,31000
    Kiruna,Terra,request,83000,90000
    Kiruna,Aqua,grant,0,9000
    """
  kiruna: List<u8> = [0x14, 0x1b, 0x26, 0x14, 0x1b, 0x26, 0x1d, 0x30, 0x4e]
  troll: List<u8> = [0x1e, 0x2d, 0x35, 0x42, 0x3f, 0x4b, 0x14, 0x1b, 0x26]

  with_tool(() => {
    result = run_command("--span 30000 --row-height 2", input: header + rows)
    expect result.exit_code == 0 and result.stderr.contains("Aqua: 9000 s")
    expect result.stdout.bytes == concat(["P6\n3 4\n255\n", kiruna, kiruna, troll, troll])
  })
}

test "time that wasn't requested is reported, and isn't drawn" with scenarios {
  with_tool(() => {
    expect run_command(
      "--span 86400 --row-height 1 -o day.ppm",
      input: header + "Troll,Aqua,grant,0,600",
    )
      == CommandResult {
        stderr: """
          row  station  requested  granted  contested
            1  Troll          0 s      0 s        0 s

          Granted without a request, and left out of the picture:
            Aqua: 600 s
              Troll [0, 600), from 00:00:00

          """,
      }

    idle: List<u8> = [0x14, 0x1b, 0x26]
    expect read_file_bytes("day.ppm") == concat(["P6\n1 1\n255\n", idle])
  })
}

const one_dispute_list = """
  Troll [300, 600), from 00:05:00, 300 s: settled
    Aqua: won
    Terra: lost

  By mission:
    Aqua: 300 s won, 0 s lost, 0 s waiting, 0 s double-booked, 0 s taken
    Terra: 0 s won, 300 s lost, 0 s waiting, 0 s double-booked, 0 s taken

  """

test "the list takes the picture's place, and the report stays the same" with scenarios {
  with_tool(() => {
    report = run_command("-o day.ppm", input: one_dispute).stderr
    expect report.ends_with("All of the day's granted time was requested.\n")

    size = each("", "--span 7001 --row-height 1")
    expect run_command("--disputes {size}", input: one_dispute)
      == CommandResult { stdout: one_dispute_list, stderr: report }
    expect run_command("--disputes {size} -o day.txt", input: one_dispute)
      == CommandResult { stderr: report }
    expect read_file("day.txt") == one_dispute_list
  })
}

test "bad input is refused, and no picture or list is saved" with scenarios {
  with_tool(() => {
    (option, _) = each_product()
    expect run_command("{option} -o day.out", input: header + "Troll,Aqua,grant,2,1")
      == refusal(1, "line 2: the end is before the start")
    expect run_command("{option} -o day.out", input: each("", header))
      == refusal(1, "there are no passes to draw")
    expect run_command("{option} -o day.out", input: [0xff]) == refusal(1, "the input isn't UTF-8")
    expect run_command("night.csv {option} -o day.out")
      == refusal(2, "\"night.csv\": no such file or folder")
    expect read_file_bytes("day.out") is none
  })
}

test "the help is printed, and nothing else is done" with scenarios {
  with_tool(() => {
    expect run_command(each("--help", "-h", "day.csv -o day.ppm --help")) == CommandResult {
      stdout: """
        usage: contention [options] [FILE]
        Draws a day of ground-station passes as a PPM picture, with a row for each station. FILE is CSV
        with the columns station, mission, kind (request or grant), start and end (in seconds from the
        start of the day). With no FILE, it reads standard input. A report on standard error names
        the rows, and lists granted time that wasn't requested.
          -o, --out PICTURE    save the picture or list here, in place of printing it
          --report REPORT      save the report here, in place of writing it on standard error
          --disputes           list who wanted the antenna and who got it, in place of the picture
          --span SECONDS       the seconds in each pixel column (1 to 86400) (60 by default)
          --row-height PIXELS  the height of each station's row (1 to 1000) (40 by default)
          -h, --help

        """,
    }

    expect read_file_bytes("day.ppm") is none
  })
}

test "options are checked" with scenarios {
  with_tool(() => {
    option = each("--span 0", "--span 86401", "--row-height 0", "--row-height 1001")
    expect run_command("day.csv {option} {each("", "--disputes")}").exit_code == 2
  })
}

// Changes one byte of a valid input, or cuts the input off there.
test "damaged input is drawn or refused" (position: u16, new_byte: u8?) with scenarios {
  var input = copy two_stations.bytes
  at = Int(position) % input.size
  if new_byte is some(byte) { input[at] = byte } else { input.truncate(at) }
  with_tool(() => {
    exit_code = run_command("--span 21600 -o day.ppm", input: input).exit_code
    expect exit_code == if read_file_bytes("day.ppm") is none { 1 } else { 0 }
  })
}
