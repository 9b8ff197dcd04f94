// Where each output ends up, and what's left when a save fails or two runs save at once.
import server/scenarios {
  CommandResult, check_all_or_nothing, check_concurrent, main_host, read_file, read_file_bytes,
  run_command, write_file,
}
import ./helpers { header, old_report, one_dispute, two_stations }
import ./main { each_product, with_tool }

const misgranted = header + """
  Troll,Aqua,request,100,400
  Troll,Terra,request,300,600
  Troll,Aqua,grant,100,450
  """

const misgranted_list = """
  Troll [300, 400), from 00:05:00, 100 s: settled
    Aqua: won
    Terra: lost
  Troll [400, 450), from 00:06:40, 50 s: misgranted
    Aqua: taken
    Terra: lost

  By mission:
    Aqua: 100 s won, 0 s lost, 0 s waiting, 0 s double-booked, 50 s taken
    Terra: 0 s won, 150 s lost, 0 s waiting, 0 s double-booked, 0 s taken

  """

const no_disputes = header + "Kiruna,Aqua,request,0,60\nKiruna,Terra,request,60,120\n"

// Returns a path that can't be saved to. The test runs once for each kind of obstacle.
fn each_blocked_path() -> Text {
  main_host().edit_disk(disk => {
    disk.files["private/day.ppm"] = []
    disk.denied = ["private"]
  })

  each("nowhere/day.ppm", "private/day.ppm", "day.csv/day.ppm", ".", "x".repeat(300))
}

test "--report takes the report off standard error, and changes nothing else" with scenarios {
  with_tool(() => {
    if each(false, true) { write_file("report.txt", old_report) }
    command = each("-o day.out", "--disputes -o day.out", "--disputes")
    plain = run_command(command, input: one_dispute)
    product = read_file_bytes("day.out")
    if product is not none { write_file("day.out", "") }

    expect run_command("{command} --report report.txt", input: one_dispute)
      == CommandResult { stdout: plain.stdout }
    expect read_file("report.txt") == plain.stderr
    expect read_file_bytes("day.out") == product
  })
}

test "the report replaces a file, even one that holds other passes" with scenarios {
  with_tool(() => {
    write_file("day.csv", misgranted)
    write_file("kept.txt", no_disputes)
    expect run_command("day.csv --disputes --report kept.txt")
      == CommandResult { stdout: misgranted_list }
    expect run_command("kept.txt --disputes").stderr.starts_with("contention: line 1: ")
  })
}

test "/dev/null takes the report" with scenarios {
  with_tool(() => {
    expect run_command("--disputes --report /dev/null", input: misgranted)
      == CommandResult { stdout: misgranted_list }
  })
}

test "--report /dev/stdout prints the report" with scenarios {
  rows = """
    Troll,Aqua,request,3600,4200
    Troll,Aqua,grant,3600,4260
    Troll,Terra,request,4000,4500
    Troll,Terra,grant,4100,4500
    Kiruna,Terra,request,0,600
    Kiruna,Terra,grant,90000,90600
    """
  with_tool(() => {
    expect run_command("-o day.ppm --report /dev/stdout", input: header + rows) == CommandResult {
      stdout: """
        row  station  requested  granted  contested
          1  Kiruna       600 s      0 s        0 s
          2  Troll        900 s    900 s      200 s

        Granted without a request, and left out of the picture:
          Aqua: 60 s
            Troll [4200, 4260), from 01:10:00

        Granted to two or more missions at once:
          Troll: 160 s

        Left out 1 pass wholly outside the day, which is [0, 86400).

        """,
    }
  })
}

test "a run that's refused leaves the report as it was" with scenarios {
  with_tool(() => {
    write_file("kept.txt", no_disputes)
    (command, exit_code, message) = each(
      ("-o day.ppm", 1, "line 3: "),
      ("night.csv -o day.ppm", 2, "no such file"),
      ("day.csv -o day.ppm --span 0", 2, "--span"),
      ("day.csv -o day.csv", 2, "the picture would overwrite the input"),
    )
    result = run_command(
      "{command} --report {each("kept.txt", "new.txt")}",
      input: header + "Troll,Aqua,request,0,60\nTroll,Aqua,grant,soon,60\n",
    )
    expect result.exit_code == exit_code and result.stderr.contains(message)
    expect read_file("new.txt") is none and read_file("kept.txt") == no_disputes
    expect run_command("kept.txt --disputes --report new.txt")
      == CommandResult { stdout: "No disputes.\n" }
  })
}

test "a picture or list that can't be saved is an error" with scenarios {
  with_tool(() => {
    // The code is the same whatever is in the way, and wherever the passes come from.
    out = each_blocked_path()
    (option, product) = each_product()
    result = run_command("{each("day.csv", "")} {option} -o {out}", input: two_stations)
    expect result.exit_code == 3
    expect result.stderr.contains("contention: can't write the {product}: ")
  })
}

test "if the report can't be saved, no picture or list goes out" with scenarios {
  with_tool(() => {
    options = each("", "-o day.out", "--disputes", "--disputes -o day.out")
    result = run_command("day.csv {options} --report {each_blocked_path()}")
    expect result.exit_code == 3 and result.stdout == ""
    expect result.stderr.contains("contention: can't write the report: \"")
    expect read_file_bytes("day.out") is none
  })
}

test "if only the picture or list fails, the new report stays" with scenarios {
  with_tool(() => {
    write_file("report.txt", old_report)
    (option, product) = each_product()
    result = run_command("day.csv {option} -o {each_blocked_path()} --report report.txt")
    expect result.exit_code == 3
    expect result.stderr.contains("contention: can't write the {product}: ")
    expect read_file("report.txt") == run_command("day.csv --disputes").stderr
  })
}

test "whatever fails, the picture is saved whole or not at all" with scenarios {
  with_tool(() => check_all_or_nothing("day.csv --span 21600 -o day.ppm"))
}

test "whatever fails, the list is saved whole or not at all" with scenarios {
  with_tool(() => check_all_or_nothing("day.csv --disputes -o day.txt"))
}

test "whatever fails, the report is saved whole or left as it was" with scenarios {
  with_tool(() => {
    if each(false, true) { write_file("report.txt", old_report) }
    check_all_or_nothing("day.csv --disputes --report report.txt")
  })
}

test "a list and a picture that are saved under one name don't mix" with scenarios {
  with_tool(
    () => check_concurrent("day.csv --disputes -o day.out", "day.csv --span 7200 -o day.out")
  )
}

test "two runs that save the same picture don't mix" with scenarios {
  with_tool(() => {
    check_concurrent("day.csv --span 21600 -o day.ppm", "day.csv --span 7200 -o day.ppm")
  })
}

test "two runs that save the same report don't mix" with scenarios {
  with_tool(() => {
    write_file("night.csv", one_dispute)
    check_concurrent("day.csv --disputes --report r.txt", "night.csv --disputes --report r.txt")
  })
}
