# Station Contention Picture

This command is for operators of shared ground-station antennas who have to settle disputes over a
day's satellite passes. It reads what each mission requested and was granted, and draws the day as a
PPM picture, in which red shows where two missions wanted the same antenna. It can also list who
they were, and who got it.

## Drawing a day

The passes are CSV, with a line for each request or grant, and times in seconds from midnight. From
the project's folder, this builds the command and draws a small day:

    stet build
    cat > tmp/day.csv <<END
    station,mission,kind,start,end
    Troll,Aqua,request,3600,10800
    Troll,Aqua,grant,3600,9000
    Troll,Terra,request,7200,14400
    Kiruna,Terra,request,36000,43200
    Kiruna,Terra,grant,36000,43260
    END
    tmp/main tmp/day.csv -o tmp/day.ppm

The picture, tmp/day.ppm, has a row for each station and a pixel column for each minute. Troll's row
is mint from 01:00, when Aqua was granted the time that it requested. It's red from 02:00, when
Terra wanted the antenna too, and blue from 03:00 to 04:00, when Terra's request wasn't granted.

The picture has no labels, so the command also writes a report on standard error. That names the
rows, and lists any time that a mission was granted without requesting it:

    row  station  requested  granted  contested
      1  Kiruna      7200 s   7200 s        0 s
      2  Troll      10800 s   5400 s     3600 s

    Granted without a request, and left out of the picture:
      Terra: 60 s
        Kiruna [43200, 43260), from 12:00:00

There's a busier day to try in sample/day.csv, and `tmp/main --help` lists the options.

## The picture

Each station has a row, in order of name, that's 40 pixels high (`--row-height PIXELS`). Each pixel
column spans 60 seconds (`--span SECONDS`), and the last spans less if that doesn't divide the day.
A second has the first of these colors that applies, and a pixel mixes its seconds' colors in linear
light.

| Color | The second is |
|-|-|
| red, `#ff4a1c` | contested: two or more missions requested it |
| mint, `#9be8c8` | granted to the mission that requested it |
| blue, `#3f6fb5` | requested |
| near black, `#141b26` | not requested |

The bottom tenth of each row is a gray ruler of hours, on which those that start at 00, 06, 12 and
18 are lighter. A row of under 10 pixels has no ruler.

## The report

The totals are of the antenna's time, so overlapping passes count once. Granted and contested time
are parts of the requested time, and a second can be both. If any second was granted to two or more
missions, requested or not, the report goes on to give those stations' totals, like this:

    Granted to two or more missions at once:
      Troll: 300 s

To save the report in place of writing it on standard error, add `--report`:

    tmp/main tmp/day.csv -o tmp/day.ppm --report tmp/day.txt

## The list of disputes

    tmp/main tmp/day.csv --disputes

That writes the same report, and then this list in place of the picture:

    Troll [7200, 9000), from 02:00:00, 1800 s: settled
      Aqua: won
      Terra: lost
    Troll [9000, 10800), from 02:30:00, 1800 s: open
      Aqua: waiting
      Terra: waiting

    By mission:
      Aqua: 1800 s won, 0 s lost, 1800 s waiting, 0 s double-booked, 0 s taken
      Terra: 0 s won, 1800 s lost, 1800 s waiting, 0 s double-booked, 0 s taken

A second is in dispute at a station when two or more missions each requested it or were granted it
there. An entry is a longest unbroken stretch in which the same missions have the same parts.
Entries are in the order of the picture's rows and then by start, and missions in order of name. A
mission's totals cover all stations. With no entries, the list is `No disputes.`

| Outcome | The time was granted to |
|-|-|
| `open` | nobody |
| `settled` | one mission, which had requested it |
| `misgranted` | one mission, which hadn't |
| `double-booked` | two or more, requested or not |

| Part | The mission |
|-|-|
| `won` | requested it, and was alone granted it |
| `lost` | requested it, and only others were granted it |
| `waiting` | requested it, and nobody was granted it |
| `double-booked` | requested it, and both it and another were granted it |
| `taken` | was granted it without requesting it |

`--span` and `--row-height` are checked, but don't change the list.

## The input

The header names the columns `station`, `mission`, `kind`, `start` and `end`. A kind is `request` or
`grant`, and times are whole seconds from the start of the day. A pass includes its start but not
its end, and is clipped to the day, which is [0, 86400). Time outside the day isn't checked, even in
a pass that runs past midnight. So a request of [86000, 86400) with a grant of [86000, 90000) gets
no mention.

Two names are the same station or mission, shown as it was first spelled, if they differ only in:
- case, or how an accent is encoded
- which of i, ı, I and İ they have, whatever accents it carries. `Rio` and `Río` stay apart.
- these invisible characters, wherever they stand: U+00AD, U+200B to U+200F, U+202A to U+202E,
  U+2060 and U+FEFF
- white space, such as tabs and no-break spaces. It's dropped from a name's ends, and any run of it
  inside a name counts as one plain space.

A name that this leaves blank is refused. Nothing else is merged: `SG 2`, `SG2` and `SG-2` are three
stations, and letters of different alphabets stay apart even if they look alike. Such names get a
row each, and no contest between them is shown.

A quoted cell may have several lines, but two stray quotes, such as ditto marks, make one cell of
the passes between them. So a cell that holds a line break is cut at its commas and line breaks (LF
or CR LF). If any piece is just `request` or `grant`, ignoring spaces and tabs around it, the input
is refused with "line 3: a quote may have swallowed a pass". That's the line where the cell's row
starts. This holds in every column, and in the header.

The input has no comments, so a line that starts with `#` is a pass like any other. Extra headings
that differ only in spaces, such as `note, note`, aren't repeats. A file that's cut short may go
unnoticed, as when its last line ends in `0,6` in place of `0,600`.

## Destinations and exit codes

With no file the command reads standard input. The picture or list goes to the file that `-o` names,
or else to standard output. The report goes to the file that `--report` names, or else to standard
error.

| Exit code | What happened |
|-|-|
| 0 | The run succeeded. Disputes are no error. |
| 1 | The input has a mistake. |
| 2 | An option is wrong, the input can't be read, or a destination is refused. |
| 3 | The report, the picture, the list or the help couldn't be written. |
| 141 | The reader of a printed picture, list or help closed the pipe, as `head` does. |

**The report comes first.** If it can't be written, no picture or list goes out. If only the picture
or list fails, the new report stays.

**A file is saved whole or left as it was,** and a run that's refused for its options or its input
doesn't touch it. Saving replaces the file, so it needs a writable folder, and may change the file's
owner or fail over its group.

**These destinations are refused with 2,** before anything is read or saved:
- The picture, the list or a saved report would overwrite the input, named or redirected.
- The picture or list would go to the same regular file as the report, as with `> day.ppm 2>&1`.
- The picture would go to standard error's regular file, even with `--report`, since a warning would
  spoil it. With `--report`, the list may share that file.
- The picture would go to a terminal. If `-o` names a character device other than /dev/null or
  standard output, that's refused too, since it may be one.

Those checks can't see where piped passes came from, so they won't stop
`cat day.csv | tmp/main -o day.csv`, and a shell's `>` empties a file before the command starts. Nor
do they cover a stream whose file the system won't show, as when its full path is over 4,096 bytes
long. That run goes on, so there `> day.ppm 2>&1` spoils the picture, with exit code 0.

**Pipes and devices work too.**
- The report can share a pipe or /dev/null with the picture or list. That includes a named pipe, by
  one name or two. With `--report p -o p`, its reader gets the report and then the rest.
- `--report /dev/stdout` prints the report, and /dev/null or a terminal takes it too. Any other
  device, or a link to /dev/null, may fail with 3.
- The list may go to a terminal or another device. `-o` is only sure to reach terminals, /dev/null
  and the devices in package.stet. Any other may fail with 3, so use the shell's `>` for it.

**Errors stay on standard error, even with `--report`.** A run that succeeds then writes nothing
there but the system's own warnings, about hard links, attributes or a path that it can't follow.
They're no part of the report.

## What's proved, and what's tested

These rules are proved for every input, as long as the program doesn't crash or run out of memory.
Two things that they rely on are only tested: which names count as the same, and that the output
reaches its file or stream intact.
- **Reading.** Unless the input is refused, every row that's read counts for its own station,
  mission and kind, and no pass is made up. No station appears twice, nor a mission twice at one
  station, and a mission has one spelling at all stations.
- **Contests.** A second of the day is contested just when two different missions request it at that
  station, so passes that only share an endpoint never are.
- **Grants.** A second is granted just when some mission both requested it and was granted it there.
  A mission's unrequested time is exactly the rest of its grants within the day.
- **Coverage.** Each second of the day is in exactly one column. A pass's coverage of a column is the
  number of seconds that they share, and across a row that adds up to its length clipped to the day.
- **Pixels.** Each of a pixel's seconds counts once, in its own color. In linear light, the pixel is
  the mean of those colors, and lies between black and full brightness, both to within a millionth.
- **The picture.** It's drawn from the stations that were read, at the size that was asked for, with
  a column for each span. Above its ruler, each row has its own station's pixels. The PPM's header
  gives the picture's true width and height, and its lines follow in order.
- **The report.** It lists every stretch of unrequested time under its mission, with its station,
  start and end. That it lists nothing else is only tested.
- **The report comes first.** No picture or list goes out until writing or saving the report has
  ended without an error. `--report` saves nothing until the input has been accepted.
- **The saved report.** The same report is worked out with `--report` as without. That REPORT then
  holds all of it, byte for byte, is only tested.
- **The list.** It covers each station once, in order. Every second in dispute at a station is in
  exactly one entry, with its true outcome and parts, and no other second is in any.
  Entries are in order of start, and none could be longer. A mission that won was the only one
  granted the time, and one that lost or is waiting wasn't granted it.
- **The list's sums.** At each station, the entries that two or more missions requested add up to
  its contested seconds, and the double-booked ones to the seconds that two or more were granted.
  Each of a mission's five totals is its time in that part, and together they're the length of the
  entries that name it.

The following are only tested. A slow model that looks at every second checks the whole report, the
whole list and every line of the picture, on passes at round times and on busy days of ordinary
ones, at spans from a second to a day and in rows of many heights.
- Reading the whole input, splitting it into rows and cells, that good input is accepted, and which
  line a mistake is blamed on.
- Refusing a quote that may have swallowed a pass. Two ditto marks are tried in every pair of a
  small day's cells.
- Which names count as the same, or as blank. Every character of Unicode is tried in a name, one at
  a time, and names are pasted at random with invisible characters and other white space. The four
  i's are tried under every mark of Unicode, and under random runs of accents.
- The order of the stations and missions, and which spelling is shown.
- The four colors themselves, rounding a channel to an sRGB byte, and the ruler. A byte can't leave
  0 to 255.
- The rest of the report's text: the table of rows, each mission's total, the clock times, the
  double-booked stations, the count of passes outside the day, and that it lists nothing twice.
- Turning the list's entries and totals into text. A script also adds up its entries for a million
  passes, and compares them with the report's totals and the list's own.
- That each output goes where it was asked to, with nothing added, that a saved file is whole or
  left as it was, that `--report` leaves standard error to errors and warnings, and the exit codes.

The options' ranges and the refusals of destinations are checked on every run, and tested.

A million passes at 200 stations take about a second, or three with their list of 235 MB. A longer
list takes longer, but no more memory.

## Finding your way in the code

src/main.stet is the command, and a module's tests are beside it. The input goes through `rows`,
`reading` and `schedule`, and then `timeline` and `disputes` work out who wanted and held each
second. `picture`, `report` and `listing` make the three outputs. `safeguards` checks where they're
going, and `destinations` sends them there. The scripts in test/ try the built command on real files
and pipes, and NOTES.md has the rules that must always hold. To check all of it, run these:

    stet prove --thorough
    stet test --thorough --scripts
