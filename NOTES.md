# Notes

## Open questions
- **Should `-o` take every device for the list?** The runtime denies a device that package.stet
  doesn't name. We name /dev/zero, /dev/full, serial lines and printers, and it allows terminals and
  /dev/null by itself. Any other fails with exit 3, though a shell's `>` reaches it. Naming all of
  /dev hides where the streams lead, which breaks rule 7, so the alternative is `may edit anything`.

## Rules that must always hold
1. A pass covers exactly the seconds that it shares with a pixel's span, and across a row those add
   up to its length within the day.
2. A second is contested just when two different missions requested it at that station, whether it
   was granted or not. Passes that only share an endpoint never are.
3. Only the same mission's request at the same station covers a grant. Every other second of the day
   that a mission was granted is reported under that mission, and is never drawn as granted.
4. A pixel blends the colors by their shares of its span, with no second counted twice, and its
   channels stay between 0 and 255.
5. The picture's header matches its width and height.
6. Adding the invisible characters that README.md lists to a name, or swapping a run of its white
   space for another, never changes the picture or any number in the report or the list.
7. A run that exits with 0 never wrote its report to the same regular file as its picture or list,
   provided that it could see where its streams lead.
8. Every second in dispute is in exactly one entry of the list, with its true outcome and parts, and
   no other second is in any.
9. At each station, the entries in which two or more missions requested the time add up to exactly
   its contested total, and the double-booked entries to its total in the report.
10. A mission's five totals add up to the length of the entries that name it.

## Other rules
- For Turkish's sake, i, ı, I and İ are all one letter in a name.
- The report and the list show a name's first spelling with its odd spaces and invisible characters.
  A tab, a line break or a mark of direction in it may appear as U+FFFD.
- A pass that ends where it starts is allowed, and covers nothing.
- Columns of the CSV may come in any order, and extra ones are ignored. A header that repeats a name
  is refused, even an extra column's. Headings and kinds are in lower case.
- A missing or repeated column is reported at the header's own line. An input with no passes is
  refused as that, even if it lacks a column too.
- Names are ordered by their characters' codes, ignoring all that's ignored when they're compared.
  So Évora comes after Zurich, and DSS-14 before DSS-5.
- An input with no passes is refused, since viewers can't open a picture with no height. It's
  refused in the same words with `--disputes`.
- The picture is never written to the input file, whether that's named or redirected. It can't tell
  where a pipe's passes came from, and a shell's `>` empties the file before the command starts.
- Where the picture and the report would go is checked before the input is read, so that refusal
  comes before any about the passes. Its message goes to standard error, and so into the shared file.
- A run goes on when it can't see where a stream leads, as when the file's full path is over 4,096
  bytes long, since refusing would also stop runs that use two files. There `> day.ppm 2>&1` spoils
  the picture, with exit 0.
- The report may be appended to the input, as by `2>> day.csv`, since a refusal would land there too.
- The picture is never printed on a terminal. An `-o` that names a character device other than
  /dev/null is refused, since it may be one.
- The list may go to a terminal or another device. Every other rule here on where the picture goes,
  and when, holds for the list too.
- Unrequested time isn't an error, so the exit code is still 0. Nor is it a contest, even where it
  overlaps another mission's time.
- A pass that lies wholly outside the day is counted in the report, and its station still has a row.
- The report is written first, and if that fails there's no picture.
- A run that's interrupted while it saves leaves the old picture, and a hidden file beside it whose
  name ends in `.saving~`.
