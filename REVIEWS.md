# Reviews

## 2027-01-07, at 208c30b
Two bugs were found, and both need unusual input. The program wasn't changed.

### Bugs, worst first
**1. An accent on a dotless ı makes a second station, and hides a contest.** The second name below
spells its í as ı (U+0131) and a combining acute (U+0301), as text copied from a PDF often does.

    printf 'station,mission,kind,start,end
    R\303\255o Grande,Aqua,request,0,600
    R\304\261\314\201o Grande,Terra,request,0,600
    ' | tmp/main --disputes

- Right: one station with 600 s contested, and an `open` entry for [0, 600). NOTES.md says that i
  and ı are one letter, and README.md that it doesn't matter how an accent is encoded. That is the
  answer with a plain i before U+0301, and for `Rio` beside `Rıo`.
- Seen: two rows that both read Río Grande, each with 0 s contested, and `No disputes.`, with exit 0.
- That second spelling is also apart from its own capitals, `RI` U+0301 `O GRANDE`, though the two
  differ only in case. A circumflex, a diaeresis or a dot below splits the name too.
- In a mission's name it blames the mission wrongly. A request by Período and its grant, spelled in
  these two ways, give 600 s "granted without a request" and a `misgranted` entry.

**2. With `--report`, a run that succeeds isn't silent if its output's path is very long.** From a
folder whose full path is over 4,096 bytes, with DAY and REPORT as full paths outside it:

    main DAY --report REPORT > day.ppm

- Right: nothing on standard error. TICKET.md says so, and README.md's one exception is hard links.
- Seen: exit 0, and `Limits: denied a read of "/dev/stdout", since a symbolic link leads it to …` on
  standard error. With `2>&1`, which NOTES.md allows beside `--report`, that line comes before `P6`
  and spoils the picture. Without `--report` it comes before the report, so standard error then
  isn't the same as the saved report.

### For the owner to decide
Each of these was seen. All but the last are as README.md or NOTES.md says, but could hurt a user.
- **Piped passes can be overwritten.** `cat day.csv | main -o day.ppm --report day.csv` replaces the
  passes with the report, with exit 0. So does `-o day.csv`, with the picture.
- **An error can vanish.** `main day.csv -o missing/day.ppm --report log 2>> log` fails, and its
  message is nowhere, since it went to the log that was just replaced.
- **`--disputes --report /dev/stdout > both.txt` is refused with 2,** though it works through a pipe,
  and the ticket says that `--report /dev/stdout` prints the report.
- **`2>> day.csv` appends the report to the input,** with exit 0.
- **In a folder over 4,096 bytes deep, `> day.ppm 2>&1` spoils the picture,** with exit 0.
- **Names that look alike hide a contest without a warning:** `SG 2` and `SG2`, or a name with an
  invisible character that README.md doesn't list, such as U+061C or U+FE0F. With U+061C the report
  shows two rows whose names are the same, byte for byte.
- **A grant past midnight gets no mention,** as with a request of [86000, 86400) and a grant of
  [86000, 90000).
- **A file that's cut off inside its last number is accepted.** A last line that ends `0,6` in place
  of `0,600` gives 6 s contested, not 600. Only the missing line break shows it.

NOTES.md's open question may not need an answer. The notice about hard links came from `stet run`
and a `--dev` build, but never from the program that `stet build` makes. A release wasn't tried.

### Tried, with no fault found
- 300 random days against a separate model of the pixels, the whole report and the whole list, with
  shared endpoints, repeated passes, the ends of the day, 64-bit extremes and odd spans.
- 40 odd or damaged CSV files, and the Latin, Greek and Cyrillic letters below U+2200 in each case
  and encoding, alone and with five accents. Letters with a Greek iota subscript weren't judged.
- About 130 ways to aim the input, the picture and the report: links, hard links, pipes, sockets,
  deleted files, closed streams, devices, a terminal, a limit on file size, and its own output.
- A 37 MB report through slow pipes, killed while it was saved, and with eight runs saving to one
  name. It was always whole or left as it was.
- A million passes in four shapes, 20,000 stations and a name of 10 MB. None took over 5 s.

Not tried: files and folders that the user may not touch, since the review ran as root.
