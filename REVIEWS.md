# Reviews

## 2027-01-07, at 208c30b
Two bugs were found, and both need unusual input. The program wasn't changed.

### Bugs, worst first
**1. An accent on a dotless ı makes a second station, and hides a contest.** The second name below
spells its í as ı (U+0131) and a combining acute (U+0301), as text copied from a PDF often does.

    printf 'station,mission,kind,start,end
    R\303\255o Grande,Aqua,request,0,600
    R\304\261\314\201o Grande,Terra,request,0,600
    ' | tmp/main --disputes

- Right: one station with 600 s contested, and an `open` entry for [0, 600). NOTES.md says that i
  and ı are one letter, and README.md that it doesn't matter how an accent is encoded. That is the
  answer with a plain i before U+0301, and for `Rio` beside `Rıo`.
- Seen: two rows that both read Río Grande, each with 0 s contested, and `No disputes.`, with exit 0.
- That second spelling is also apart from its own capitals, `RI` U+0301 `O GRANDE`, though the two
  differ only in case. A circumflex, a diaeresis or a dot below splits the name too.
- In a mission's name it blames the mission wrongly. A request by Período and its grant, spelled in
  these two ways, give 600 s "granted without a request" and a `misgranted` entry.

**2. With `--report`, a run that succeeds isn't silent if its output's path is very long.** From a
folder whose full path is over 4,096 bytes, with DAY and REPORT as full paths outside it:

    main DAY --report REPORT > day.ppm

- Right: nothing on standard error. TICKET.md says so, and README.md's one exception is hard links.
- Seen: exit 0, and `Limits: denied a read of "/dev/stdout", since a symbolic link leads it to …` on
  standard error. With `2>&1`, which NOTES.md allows beside `--report`, that line comes before `P6`
  and spoils the picture. Without `--report` it comes before the report, so standard error then
  isn't the same as the saved report.

### For the owner to decide
Each of these was seen. All but the last are as README.md or NOTES.md says, but could hurt a user.
- **Piped passes can be overwritten.** `cat day.csv | main -o day.ppm --report day.csv` replaces the
  passes with the report, with exit 0. So does `-o day.csv`, with the picture.
- **An error can vanish.** `main day.csv -o missing/day.ppm --report log 2>> log` fails, and its
  message is nowhere, since it went to the log that was just replaced.
- **`--disputes --report /dev/stdout > both.txt` is refused with 2,** though it works through a pipe,
  and the ticket says that `--report /dev/stdout` prints the report.
- **`2>> day.csv` appends the report to the input,** with exit 0.
- **In a folder over 4,096 bytes deep, `> day.ppm 2>&1` spoils the picture,** with exit 0.
- **Names that look alike hide a contest without a warning:** `SG 2` and `SG2`, or a name with an
  invisible character that README.md doesn't list, such as U+061C or U+FE0F. With U+061C the report
  shows two rows whose names are the same, byte for byte.
- **A grant past midnight gets no mention,** as with a request of [86000, 86400) and a grant of
  [86000, 90000).
- **A file that's cut off inside its last number is accepted.** A last line that ends `0,6` in place
  of `0,600` gives 6 s contested, not 600. Only the missing line break shows it.

NOTES.md's open question may not need an answer. The notice about hard links came from `stet run`
and a `--dev` build, but never from the program that `stet build` makes. A release wasn't tried.

### Tried, with no fault found
- 300 random days against a separate model of the pixels, the whole report and the whole list, with
  shared endpoints, repeated passes, the ends of the day, 64-bit extremes and odd spans.
- 40 odd or damaged CSV files, and the Latin, Greek and Cyrillic letters below U+2200 in each case
  and encoding, alone and with five accents. Letters with a Greek iota subscript weren't judged.
- About 130 ways to aim the input, the picture and the report: links, hard links, pipes, sockets,
  deleted files, closed streams, devices, a terminal, a limit on file size, and its own output.
- A 37 MB report through slow pipes, killed while it was saved, and with eight runs saving to one
  name. It was always whole or left as it was.
- A million passes in four shapes, 20,000 stations and a name of 10 MB. None took over 5 s.

Not tried: files and folders that the user may not touch, since the review ran as root.

## 2027-01-07, second review, at d2989b6
This looked where the review above didn't. Two more bugs were found. Both need an unusual setup, and
neither gives a wrong number. The program wasn't changed, so the bugs above are still open.

### Bugs, worst first
**3. The run hangs if the report and the picture share a named pipe.**

    mkfifo p
    cat p > both &
    tmp/main sample/day.csv --report p -o p

- Right: the report and then the picture, 691,549 bytes, with exit 0. README.md says that they can
  share a pipe, and that's what `-o p 2> p` gives. A refusal with 2 would at least say something.
- Seen: `cat` ends with the report's 333 bytes alone. The program says nothing, writes no picture,
  and was still waiting when it was killed after 60 s. Ten more runs of ten hung too.
- With `--disputes` the sample day gets through. A day of 100,000 passes, with a report of 2.5 MB,
  exits with 3 and `can't write the list: "p": it's closed`.

**4. With `--report`, a run that succeeds isn't silent if REPORT's attributes can't be kept.** As a
user with no privileges, let r be a file of mode 200 with an extended attribute such as `user.note`,
or one of ordinary mode with a `security.note`:

    tmp/main sample/day.csv --report r > day.ppm

- Right: nothing on standard error, as in bug 2. The file has no other hard link.
- Seen: exit 0, and `A saved file has fewer permissions or fewer attributes than it had before.
  (said once)` on standard error. With `2>&1` that line comes before `P6` and spoils the picture.
- The same line comes if the disk refuses to set the file's mode. That refusal was injected.

Two more answers differ from what's written, but do no harm:
- `--help > /dev/full` exits with 101, where README.md gives 3 for a run that can't write.
- A header that ends `note, note` is accepted, though NOTES.md refuses a repeated name, even an extra
  column's. A second `end` after a space is refused.

### For the owner to decide
Each of these was seen, and could hurt a user.
- **Two ditto marks swallow a pass, and hide a contest.** This gives 0 s contested and `No disputes.`,
  with exit 0 and no trace of Terra. It's valid CSV, in which Terra's line is part of Aqua's note.

      station,mission,kind,start,end,note
      Troll,Aqua,request,0,600,urgent
      Troll,Aqua,grant,0,600,"
      Troll,Terra,request,0,600,"

- **A line that's commented out still counts.** `#Troll,Aqua,grant,0,600` makes a station `#Troll`,
  and blames Aqua for 600 s granted without a request.
- **More names that look alike hide a contest:** `DSS-14` with a no-break hyphen or an en dash,
  `O'Higgins` with a curly apostrophe, `Timișoara` with a cedilla, `SG2` in full-width letters, and a
  name between the marks of direction U+2068 and U+2069.
- **`--report` can fail on a file that the user may write.** It exits with 3, and draws no picture, if
  the folder is read-only, or if the file has mode 664 or 640 and a group that the user isn't in.
- **Replacing a colleague's report makes it the runner's own,** without a word. With mode 666 its
  group changes too. NOTES.md's open question assumes that a save keeps the owner.

### Tried, with no fault found
- Permissions, as root with every capability dropped: about 45 setups of unreadable, read-only and
  sticky files and folders, other owners, umasks, access lists, and streams in a forbidden folder.
- About 900 runs with one file operation made to fail. Each output was whole or as it was, no new
  picture came without its report, and exit 0 always meant that both were saved.
- Input that ends in a reset connection, a terminal's hang-up or Ctrl-D, streams that don't block,
  signals while it writes, and seven names for a terminal.
- About 60 odd paths and options, such as `..` through a link, 255-byte names, names that aren't
  UTF-8, and other spellings of /dev/stdout with `>>`.
- 29 ways to write a number, and about 30 more odd CSV files, with the line that each error names.
- Every character of Unicode 14 in each case and encoding, and 100,000 random runs of accents in
  each encoding. İ with a further accent is apart from i with it, which belongs with bug 1.
- An input of 4.4 GB, 200,000 columns, 300,000 missions at one station and a name with 200,000
  accents. The slowest that was timed was `--span 1` for 2,000 stations, at 23 s and 1 GB.
