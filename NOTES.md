# Notes

## Rules that must always hold
1. A pass covers exactly the seconds that it shares with a pixel's span, and across a row those add
   up to its length within the day.
2. A second is contested just when two different missions requested it at that station, whether it
   was granted or not. Passes that only share an endpoint never are.
3. Only the same mission's request at the same station covers a grant. Every other second of the day
   that a mission was granted is reported under that mission, and is never drawn as granted.
4. A pixel blends the colors by their shares of its span, with no second counted twice, and its
   channels stay between 0 and 255.
5. The picture's header matches its width and height.
6. In input that's accepted, none of these changes to a name alters the picture or any number in the
   report or the list: adding the invisible characters that README.md lists, swapping a run of white
   space for another, and swapping i, ı, I and İ under any accents.
7. A run that exits with 0, and could see where its streams lead, never wrote its report to the same
   regular file as its picture or list, nor a warning into the picture's regular file.
8. Every second in dispute is in exactly one entry of the list, with its true outcome and parts, and
   no other second is in any.
9. At each station, the entries in which two or more missions requested the time add up to exactly
   its contested total, and the double-booked entries to its total in the report.
10. A mission's five totals add up to the length of the entries that name it.
11. The saved report is, byte for byte, what standard error would have had, apart from the system's
    own warnings.
12. No picture or list goes out unless the report has been written whole.

## Other rules

### The input
- Columns of the CSV may come in any order, and extra ones are ignored. A header that repeats a name
  is refused, even an extra column's if it's spelled with the same spaces. Headings and kinds are in
  lower case.
- A pass that ends where it starts is allowed, and covers nothing.
- An input with no passes is refused as "there are no passes to draw", even if it lacks a column too
  or the run is for the list. Viewers can't open a picture with no height.
- A missing or repeated column is reported at the header's own line.
- The first row with a mistake is the one that's reported. A quote that may have swallowed a pass is
  named before that row's other mistakes, such as its number of cells, if the row can be split into
  cells at all.

### Names
- A dot above an i is no accent, however often it's repeated, since İ is an I with one. A dot on top
  of another accent is one.
- Names are ordered by their characters' codes, ignoring all that's ignored when they're compared.
  So Évora comes after Zurich, and DSS-14 before DSS-5. Any of the four i's counts as a plain i,
  joined to its accents, so Nîmes comes after North Pole.
- A name's first spelling is shown with its odd spaces and invisible characters. A tab, a line break
  or a mark of direction in it may appear as U+FFFD.

### The report
- Unrequested time is no error, and no contest even where it overlaps another mission's time.
- A pass that lies wholly outside the day is counted in the report, and its station still has a row.

### Destinations
- An `-o` that can't be looked at fails before the input is read. With `--report`, it fails once the
  report is saved, which happens whatever keeps the picture or list from being written.
- A refusal goes to standard error, even if that's the shared file. If the picture, standard error
  and REPORT are all one file, it names standard error and not the report.
- Rule 7 covers a file that doesn't exist yet, which the refused run doesn't create. It also refuses
  `--report /dev/stdout` when the picture or list is printed to a regular file. Where two names only
  turn out to be one file once the report is saved, as on a disk that ignores case, the picture or
  list fails with 3.
- Standard error may be REPORT's file, but an error that comes after the save is then lost with the
  old file.
- Without `--report`, the report may be appended to the input, as by `2>> day.csv`, since a refusal
  would land there too.
- A report that can't be written exits with 3 even if the cause is a reader who closed the pipe.
- A named pipe is waited on until it has a reader. One that `--report` and `-o` share is opened just
  once, and if its reader leaves early the run fails with 3. With `-o p 2> p`, `-o` still opens it
  after the report, so if the reader has left by then, the run waits for another.
- A run that's interrupted while it saves leaves a hidden file beside the old one, whose name ends
  in `.saving~`.
