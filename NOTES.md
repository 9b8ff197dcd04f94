# Notes

## Open questions
- **Is it a breach of rule 6 to refuse a name for its line break?** `Land grant` is accepted as a
  name, but with a line break for its space it's refused as a swallowed pass. We take it that it
  isn't: that check is asked for in every column, and a refusal shows no other picture or number.

## Rules that must always hold
1. A pass covers exactly the seconds that it shares with a pixel's span, and across a row those add
   up to its length within the day.
2. A second is contested just when two different missions requested it at that station, whether it
   was granted or not. Passes that only share an endpoint never are.
3. Only the same mission's request at the same station covers a grant. Every other second of the day
   that a mission was granted is reported under that mission, and is never drawn as granted.
4. A pixel blends the colors by their shares of its span, with no second counted twice, and its
   channels stay between 0 and 255.
5. The picture's header matches its width and height.
6. Adding the invisible characters that README.md lists to a name, or swapping a run of its white
   space for another, never changes the picture or any number in the report or the list.
7. A run that exits with 0 never wrote its report to the same regular file as its picture or list,
   provided that it could see where its streams lead.
8. Every second in dispute is in exactly one entry of the list, with its true outcome and parts, and
   no other second is in any.
9. At each station, the entries in which two or more missions requested the time add up to exactly
   its contested total, and the double-booked entries to its total in the report.
10. A mission's five totals add up to the length of the entries that name it.
11. The saved report is, byte for byte, what standard error would have had, apart from the system's
    own warnings.
12. No picture or list goes out unless the report has been written whole.
13. Swapping i, ı, I and İ in a name, under any accents, never changes the picture or any number in
    the report or the list.
14. A run that exits with 0, and could see where its streams lead, never wrote a warning into the
    picture's regular file.

## Other rules
- A dot above an i is no accent, however often it's repeated, since İ is an I with one. A dot on top
  of another accent is one.
- The report and the list show a name's first spelling with its odd spaces and invisible characters.
  A tab, a line break or a mark of direction in it may appear as U+FFFD.
- A pass that ends where it starts is allowed, and covers nothing.
- Columns of the CSV may come in any order, and extra ones are ignored. A header that repeats a name
  is refused, even an extra column's if it's spelled with the same spaces. Headings and kinds are in
  lower case.
- A missing or repeated column is reported at the header's own line. An input with no passes is
  refused as that, even if it lacks a column too.
- The first row with a mistake is the one that's reported. A quote that may have swallowed a pass is
  named before that row's other mistakes, such as its number of cells, if the row can be split into
  cells at all.
- Names are ordered by their characters' codes, ignoring all that's ignored when they're compared.
  So Évora comes after Zurich, and DSS-14 before DSS-5. Any of the four i's counts as a plain i,
  joined to its accents, so Nîmes comes after North Pole.
- An input with no passes is refused, since viewers can't open a picture with no height. It's
  refused in the same words with `--disputes`.
- Neither the picture nor a saved report is ever written to the input file, whether that's named or
  redirected. It can't tell where a pipe's passes came from, and a shell's `>` empties the file
  before the command starts.
- Where the picture and the report would go is checked before the input is read, so that refusal
  comes before any about the passes. Its message goes to standard error, even if that's the shared
  file.
- Rule 7 covers `--report` too, even if the file doesn't exist yet, so `--report /dev/stdout` is
  refused when the picture is printed to the same regular file. Where two names only turn out to be
  one file once the report is saved, as on a disk that ignores case, the picture fails with 3.
- Standard error may be REPORT's file, but an error that comes after the save is then lost with the
  old file. If the picture would go there too, the refusal names standard error and not the report.
- A run goes on when it can't see where a stream leads, as when the file's full path is over 4,096
  bytes long, since refusing would also stop runs that use two files. There `> day.ppm 2>&1` spoils
  the picture, with exit 0.
- Without `--report`, the report may be appended to the input, as by `2>> day.csv`, since a refusal
  would land there too.
- The picture is never printed on a terminal. An `-o` that names a character device other than
  /dev/null is refused, since it may be one.
- The list may go to a terminal or another device. Apart from that and rule 14, every rule here on
  where the picture goes, and when, holds for the list too.
- `-o` needn't reach every device, and what the program may touch isn't widened for that. A device
  that's out of its reach fails with 3.
- Unrequested time isn't an error, so the exit code is still 0. Nor is it a contest, even where it
  overlaps another mission's time.
- A pass that lies wholly outside the day is counted in the report, and its station still has a row.
- The report is written first, and if that fails there's no picture. That exits with 3 even if the
  cause is a reader who closed the pipe.
- A named pipe is waited on until it has a reader. One that `--report` and `-o` share is opened just
  once, and if its reader leaves early the run fails with 3. With `-o p 2> p`, `-o` still opens it
  after the report, so if the reader has left by then, the run waits for another.
- With `--report`, the report is saved whatever keeps the picture from being written. Without it, an
  `-o` that can't be looked at fails before the input is read.
- A run that's interrupted while it saves leaves the old picture or report, and a hidden file beside
  it whose name ends in `.saving~`.
