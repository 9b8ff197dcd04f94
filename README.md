# Station Contention Picture

Draws a day of satellite downlink passes as a PPM timeline, so that a glance shows where two
missions wanted the same ground-station antenna. It can also list who they were, and who got it.

## Running it

    stet build
    tmp/main sample/day.csv -o day.ppm

That saves a picture of 1440 by 160 pixels, and prints a report on standard error:

    row  station   requested  granted  contested
      1  Inuvik       5730 s   4900 s        0 s
      2  Kiruna       6770 s   4310 s      880 s
      3  Svalbard     8130 s   6540 s      590 s
      4  Troll        8650 s   5690 s      210 s

    Granted without a request, and left out of the picture:
      Aqua: 90 s
        Troll [9610, 9700), from 02:40:10

The totals are of the antenna's time, so overlapping passes count once. Granted and contested time
are parts of the requested time, and a second can be both. If any second was granted to two or more
missions, requested or not, the report goes on to give those stations' totals:

    Granted to two or more missions at once:
      Troll: 300 s

With no file it reads standard input, and with no `-o` it writes to standard output. It exits with 1
for bad input, 2 for a bad option or a file that can't be read, and 3 if it can't write, even the
help. If the picture's reader closes the pipe, as `head` does, it stops with 141.

It also exits with 2, and writes neither report nor picture, if the two would go to the same regular
file, as with `> day.ppm 2>&1`. They can share a pipe or /dev/null. It can't tell if the system
won't show it where a stream leads, as for a file whose path is very long.

## Saving the report

    tmp/main sample/day.csv -o day.ppm --report day.txt

That saves the report in day.txt in place of writing it on standard error. It works for the picture
and for `--disputes`, with or without `-o`.
- The file is created or replaced. It's saved whole or left as it was, and a run that's refused for
  its options or its input doesn't touch it.
- Errors stay on standard error. A run that succeeds writes nothing there but the system's own
  warnings, about hard links, attributes or a path that it can't follow. They're no part of the
  report.
- A warning would spoil the picture, so `> day.ppm 2>&1` exits with 2 here too, before anything is
  read or saved: "the picture and standard error would go to the same file". The list may share that
  file.
- The report comes first. If it can't be saved, the run exits with 3 and writes no picture or list.
  If only the picture or list fails, the new report stays.
- The run exits with 2 if the report would overwrite the input, named or redirected, or would share
  a regular file with the picture or list.
- The report can share a named pipe with the picture or list, by one name or two. With
  `--report p -o p`, its reader gets the report and then the rest.
- `--report /dev/stdout` prints the report, and /dev/null or a terminal takes it too. Any other
  device, or a link to /dev/null, may fail with 3.

## The input

It's CSV, with a line for each request or grant:

    station,mission,kind,start,end
    Troll,Aqua,request,8930,9610
    Troll,Aqua,grant,8930,9700

Times are whole seconds from the start of the day. A pass includes its start but not its end, and is
clipped to the day, which is [0, 86400). Time outside the day isn't checked, even in a pass that runs
past midnight. So a request of [86000, 86400) with a grant of [86000, 90000) gets no mention.

A quoted cell may have several lines, but two stray quotes, such as ditto marks, make one cell of
the passes between them. So a cell that holds a line break is cut at its commas and line breaks (LF
or CR LF). If any piece is just `request` or `grant`, ignoring spaces and tabs around it, the input
is refused with "line 3: a quote may have swallowed a pass". That's the line where the cell's row
starts. This holds in every column, and in the header.

Two names are the same station or mission, shown as it was first spelled, if they differ only in:
- case, or how an accent is encoded
- which of i, ı, I and İ they have, whatever accents it carries. `Rio` and `Río` stay apart.
- these invisible characters, wherever they stand: U+00AD, U+200B to U+200F, U+202A to U+202E,
  U+2060 and U+FEFF
- white space, such as tabs and no-break spaces. It's dropped from a name's ends, and any run of it
  inside a name counts as one plain space.

A name that this leaves blank is refused. Nothing else is merged: `SG 2`, `SG2` and `SG-2` are three
stations, and letters of different alphabets stay apart even if they look alike. Such names get a
row each, and no contest between them is shown.

## The picture

Each station has a row, in order of name, that's 40 pixels high (`--row-height PIXELS`). Each pixel
column spans 60 seconds (`--span SECONDS`), and the last spans less if that doesn't divide the day.
A second has the first of these colors that applies, and a pixel mixes its seconds' colors in linear
light.

| Color | The second is |
|-|-|
| red, `#ff4a1c` | contested: two or more missions requested it |
| mint, `#9be8c8` | granted to the mission that requested it |
| blue, `#3f6fb5` | requested |
| near black, `#141b26` | not requested |

The bottom tenth of each row is a gray ruler of hours, on which those that start at 00, 06, 12 and
18 are lighter. A row of under 10 pixels has no ruler.

## The list of disputes

    tmp/main sample/day.csv --disputes

That writes a list in place of the picture, after the same report. Here's part of it:

    Troll [9400, 9610), from 02:36:40, 210 s: settled
      Aqua: won
      Sentinel-2: lost
    Troll [9610, 9700), from 02:40:10, 90 s: misgranted
      Aqua: taken
      Sentinel-2: lost

    By mission:
      Aqua: 210 s won, 1110 s lost, 0 s waiting, 0 s double-booked, 90 s taken

A second is in dispute at a station when two or more missions each requested it or were granted it
there. An entry is a longest unbroken stretch in which the same missions have the same parts.
Entries are in the order of the picture's rows and then by start, and missions in order of name. A
mission's totals cover all stations. With no entries, the list is `No disputes.`

| Outcome | The time was granted to |
|-|-|
| `open` | nobody |
| `settled` | one mission, which had requested it |
| `misgranted` | one mission, which hadn't |
| `double-booked` | two or more, requested or not |

| Part | The mission |
|-|-|
| `won` | requested it, and was alone granted it |
| `lost` | requested it, and only others were granted it |
| `waiting` | requested it, and nobody was granted it |
| `double-booked` | requested it, and both it and another were granted it |
| `taken` | was granted it without requesting it |

The list goes where the picture would, with the same safeguards and exit codes, and disputes are no
error. It may also go to a terminal or another device, or with `--report` to standard error's file.
`-o` is only sure to reach terminals, /dev/null and the devices in package.stet, so use the shell's
`>` for any other. `--span` and `--row-height` are checked, but don't change the list.

## Limits
- There are no comments. A line that starts with `#` is a pass like any other.
- A file that's cut short may go unnoticed, as when its last line ends in `0,6` in place of `0,600`.
- Saving replaces a file, so it needs a writable folder, and may change the file's owner or fail
  over its group.
- Extra headings that differ only in spaces, such as `note, note`, aren't repeats.

## What's proved, and what's tested

These rules are proved for every input, as long as the program doesn't crash or run out of memory.
Two things that they rely on are only tested: which names count as the same, and that the output
reaches its file or stream intact.
- **Reading.** Unless the input is refused, every row that's read counts for its own station,
  mission and kind, and no pass is made up. No station appears twice, nor a mission twice at one
  station, and a mission has one spelling at all stations.
- **Contests.** A second of the day is contested just when two different missions request it at that
  station, so passes that only share an endpoint never are.
- **Grants.** A second is granted just when some mission both requested it and was granted it there.
  A mission's unrequested time is exactly the rest of its grants within the day.
- **Coverage.** Each second of the day is in exactly one column. A pass's coverage of a column is the
  number of seconds that they share, and across a row that adds up to its length clipped to the day.
- **Pixels.** Each of a pixel's seconds counts once, in its own color. In linear light, the pixel is
  the mean of those colors, and lies between black and full brightness, both to within a millionth.
- **The picture.** It's drawn from the stations that were read, at the size that was asked for, with
  a column for each span. Above its ruler, each row has its own station's pixels. The PPM's header
  gives the picture's true width and height, and its lines follow in order.
- **The report.** It lists every stretch of unrequested time under its mission, with its station,
  start and end. That it lists nothing else is only tested.
- **The report comes first.** No picture or list goes out until writing or saving the report has
  ended without an error. `--report` saves nothing until the input has been accepted.
- **The saved report.** The same report is worked out with `--report` as without. That REPORT then
  holds all of it, byte for byte, is only tested.
- **The list.** It covers each station once, in order. Every second in dispute at a station is in
  exactly one entry, with its true outcome and parts, and no other second is in any.
  Entries are in order of start, and none could be longer. A mission that won was the only one
  granted the time, and one that lost or is waiting wasn't granted it.
- **The list's sums.** At each station, the entries that two or more missions requested add up to
  its contested seconds, and the double-booked ones to the seconds that two or more were granted.
  Each of a mission's five totals is its time in that part, and together they're the length of the
  entries that name it.

The following are only tested. A slow model that looks at every second checks the whole report, the
whole list and every line of the picture, on passes at round times and on busy days of ordinary
ones, at spans from a second to a day and in rows of many heights.
- Reading the whole input, splitting it into rows and cells, that good input is accepted, and which
  line a mistake is blamed on.
- Refusing a quote that may have swallowed a pass. Two ditto marks are tried in every pair of a
  small day's cells.
- Which names count as the same, or as blank. Every character of Unicode is tried in a name, one at
  a time, and names are pasted at random with invisible characters and other white space. The four
  i's are tried under every mark of Unicode, and under random runs of accents.
- The order of the stations and missions, and which spelling is shown.
- The four colors themselves, rounding a channel to an sRGB byte, and the ruler. A byte can't leave
  0 to 255.
- The rest of the report's text: the table of rows, each mission's total, the clock times, the
  double-booked stations, the count of passes outside the day, and that it lists nothing twice.
- Turning the list's entries and totals into text. A script also adds up its entries for a million
  passes, and compares them with the report's totals and the list's own.
- That each output goes where it was asked to, with nothing added, that a saved file is whole or
  left as it was, that `--report` leaves standard error to errors and warnings, and the exit codes.

Checked on every run, and tested: the options' ranges, that neither picture nor list is going to the
input file or the report's file, that `--report` doesn't name the input, and that the picture isn't
going to a terminal or to standard error's file. The checks on files can't see where piped passes
came from, so they won't stop `cat day.csv | tmp/main -o day.csv`. Nor do they cover a stream whose
file the system won't show.

A million passes at 200 stations take about a second, or three with their list of 235 MB. A longer
list takes longer, but no more memory.
