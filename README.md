# Station Contention Picture

Draws a day of satellite downlink passes as a PPM timeline, so that a glance shows where two
missions wanted the same ground-station antenna.

## Running it

    stet build
    tmp/main sample/day.csv -o day.ppm

That saves a picture of 1440 by 160 pixels, and prints a report on standard error:

    row  station   requested  granted  contested
      1  Inuvik       5730 s   4900 s        0 s
      2  Kiruna       6770 s   4310 s      880 s
      3  Svalbard     8130 s   6540 s      590 s
      4  Troll        8650 s   5690 s      210 s

    Granted without a request, and left out of the picture:
      Aqua: 90 s
        Troll [9610, 9700), from 02:40:10

The totals are of the antenna's time, so overlapping passes count once. Granted and contested time
are parts of the requested time, and a second can be both.

With no file it reads standard input, and with no `-o` it writes to standard output. It exits with 1
for bad input, 2 for a bad option or a file that can't be read, and 3 if it can't write.

## The input

It's CSV, with a line for each request or grant:

    station,mission,kind,start,end
    Troll,Aqua,request,8930,9610
    Troll,Aqua,grant,8930,9700

Times are whole seconds from the start of the day. A pass includes its start but not its end, and is
clipped to the day, which is [0, 86400).

## The picture

Each station has a row, in order of name, that's 40 pixels high (`--row-height PIXELS`). Each pixel
column spans 60 seconds (`--span SECONDS`), and the last spans less if that doesn't divide the day.
A second has the first of these colors that applies, and a pixel mixes its seconds' colors in linear
light.

| Color | The second is |
|-|-|
| red, `#ff4a1c` | contested: two or more missions requested it |
| mint, `#9be8c8` | granted to the mission that requested it |
| blue, `#3f6fb5` | requested |
| near black, `#141b26` | not requested |

The bottom tenth of each row is a gray ruler of hours, on which those that start at 00, 06, 12 and
18 are lighter. A row of under 10 pixels has no ruler.

## What's proved, and what's tested

Proved, for every input:
- Each second of the day is in exactly one column. A pass's coverage of a column is the number of
  seconds that they share, and across a row that adds up to its length clipped to the day.
- A second is found to be contested just when two of the station's missions requested it, so passes
  that only share an endpoint never are.
- A second is found to be granted just when some mission both requested it and was granted it. A
  mission's unrequested time is exactly the rest of its grants within the day.
- No second is given two colors, and each requested second is given one.
- The picture has a column for each span and a row for each station. A PPM that's written to the end
  has just as many lines as its header says, each as wide as it says.
- The picture isn't written until the report has been.

Only tested, mostly against a slow model that looks at every second:
- Reading the CSV, and grouping its passes by station and mission.
- Adding up a pixel's seconds and mixing its color. Channels are written as bytes, so they can't
  leave 0 to 255, but that the mix never needs clamping to fit is only tested.
- That the report lists all the unrequested time that was found, under the right mission, and that
  its totals are right.
- The ruler, and that a saved picture is whole or left as it was.

A million passes at 200 stations take about a second.
