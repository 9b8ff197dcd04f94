// The safeguards on a simulated disk. The scripts in test/ try them on real links and streams.
import server/scenarios { main_host, read_file, read_file_bytes, run_command, write_file }
import ./helpers { header, old_report, two_stations }
import ./main { each_product, refusal, with_tool }

test "the picture or list can't overwrite the input" with scenarios {
  with_tool(() => {
    (option, product) = each_product()
    expect run_command("day.csv {option} -o {each("day.csv", "./day.csv")}")
      == refusal(2, "the {product} would overwrite the input")
    expect read_file("day.csv") == two_stations
  })
}

test "the report can't overwrite the input" with scenarios {
  with_tool(() => {
    expect run_command("day.csv {each("-o day.ppm", "--disputes")} --report ./day.csv")
      == refusal(2, "the report would overwrite the input")
    expect read_file("day.csv") == two_stations and read_file_bytes("day.ppm") is none
  })
}

test "the picture isn't printed on a terminal" with scenarios {
  with_tool(() => {
    Terminal.is_terminal.answer_next(true)
    expect run_command(each("day.csv", "day.csv -o /dev/stdout", "day.csv -o /dev/fd/1"))
      == refusal(2, "a picture can't be printed on a terminal, so use -o PICTURE")
  })
}

test "the report can't share a file with the picture or list, even a new one" with scenarios {
  with_tool(() => {
    if each(false, true) { write_file("day.out", old_report) }
    before = read_file("day.out")
    (option, product) = each_product()
    expect run_command("day.csv {option} -o day.out --report {each("day.out", "./day.out")}")
      == refusal(2, "the {product} and the report would go to the same file")
    expect read_file("day.out") == before
  })
}

test "the destinations are checked before the passes are" with scenarios {
  with_tool(() => {
    write_file("day.csv", header + "Troll,Aqua,grant,2,1\n")
    expect run_command("day.csv --disputes -o new.txt --report ./new.txt")
      == refusal(2, "the list and the report would go to the same file")
    expect read_file("new.txt") is none

    result = run_command("day.csv -o {"x".repeat(300)}")
    expect result.exit_code == 3 and result.stdout == ""
    expect result.stderr.starts_with("contention: can't write the picture: ")
  })
}

test "on a disk that ignores case, the picture doesn't replace the new report" with scenarios {
  with_tool(() => {
    main_host().edit_disk(disk => { disk.ignores_case = true })
    expect run_command("day.csv -o day.out --report DAY.OUT")
      == refusal(3, "can't write the picture: the picture and the report would go to the same file")
    expect read_file("DAY.OUT") == run_command("day.csv --disputes").stderr
  })
}

test "the report is printed even if the picture's file can't be looked at" with scenarios {
  with_tool(() => {
    write_file(
      "day.csv",
      header + """
        Troll,Aqua,request,0,600
        Troll,Terra,request,500,900
        Troll,Terra,grant,600,900
        """,
    )
    result = run_command("day.csv -o {"x".repeat(300)} --report /dev/stdout")
    expect result.exit_code == 3
    expect result.stderr.starts_with("contention: can't write the picture: ")
    expect result.stdout == """
      row  station  requested  granted  contested
        1  Troll        900 s    300 s      100 s

      All of the day's granted time was requested.

      """
  })
}
