# Soundings to Seabed Profiles

A web page that turns a survey boat's raw depths into seabed cross sections, by removing the tide,
false echoes and the sensor's offset. It has no server, and what you paste stays in your browser.
It's written in Stet, whose pages are experimental, and has only been tried in Chromium.

    stet run --watch    # serves the page, and needs Node 22.15 or later
    stet test           # some tests need Chromium
    stet prove

## Using it

The page opens on a made-up survey whose clock is wrong. For your own, choose *Use my own data*.

1. Under **Data**, paste or drop three texts. Commas, tabs, semicolons or spaces can separate the
   cells, and with a heading row the columns can come in any order.

   | Text | A row | Its cells |
   |-|-|-|
   | Soundings | `2026-09-14 08:30:00,412010.5,5621044.2,6.25` | time, easting, northing, depth below the sensor |
   | Tide gauge | `2026-09-14 08:30,4.75` | time, height above the gauge's zero |
   | Planned lines | `S1,412000,5621000,412040,5621360` | name, start, end |

2. Under **Survey**, adjust the clock offset, the sensor depth and spike removal, and watch the
   mismatch at the crossings. The curve over the clock's slider shows what each offset would give.
   Point at a profile to see one sounding's working. If tie lines put notches in the profiles, turn
   on *Follow the boat's heading*, under Limits.
3. Where the page is wrong, overrule it. Click or drag on a profile to keep or reject soundings,
   click the tide chart to strike out a reading, or keep a spike from Rejects. **Edits** lists what
   you did, and takes any edit as typed rows, such as `12` or `40-43`.
4. **Crossings** and **Rejects** have the figures, and **Export** downloads the bed levels and the
   rejects as CSV. Each file begins with `#` rows that list the corrections and the edits.

Every bed level is `gauge zero + tide - sensor depth - raw depth`, in meters above the reference.

## The rules that it keeps

The rules below are proved for any pasted text, settings and edits. They share two gaps:

- Reading the text is only tested. No proof says that a good row is read, or that its numbers come
  from the right columns and are in meters.
- The proofs are of a function that works out the rows of the two files. The page takes the same
  steps by itself, and it's only tested that it downloads the same rows.

These hold from the pasted text to those rows:

- **Every sounding ends up on one line or in the rejects.** Each pasted row that isn't blank, a
  comment or a heading is in the two files exactly once, and nothing else is. Unless it starts with
  `# `, a row is never passed over if one of its cells is a number, `NaN`, `#VALUE!` or `#N/A`.
- **No tide is guessed.** A sounding only gets a bed level if the gauge has a reading at its
  corrected time, or one on each side that are no further apart than *Longest tide gap*. The tide is
  then within a millimeter of the straight line between them. Every reading counts, unless it's
  unreadable, struck out, -9 m or lower, over 50 m, or contradicted by another for the same time.
- **Each correction applies exactly once.** A bed level is the sum above, from the untouched raw
  depth, with the tide at the boat's time plus one clock offset.
- **A level is where it says it is.** Walk its chainage along the line that it names, and its offset
  to the right, and you're within 2 mm of its pasted easting and northing.
- **What you reject stays out.** A sounding has no bed level if the last edit to cover it rejected
  it.
- **No line has a sounding from a boat that was crossing it,** while *Follow the boat's heading* is
  on. It's proved that the heading was within 45 degrees of the line, and only tested that the limit
  is 30. The heading comes from the positions logged within 5 seconds and 100 m, so a false one
  that near can still put a sounding on a line that the boat was really crossing.
- **That switch changes no bed level.** A row that has one with it on and off has the same one.

Those would still hold if every sounding were rejected. The next rules say which are kept. Each is
proved of one step, and it's only tested that the right data and settings reach that step:

- A readable planned line of 1 m or more is only left out if another has its name.
- A readable sounding gets a bed level exactly when it has a bottom, isn't rejected as a spike or by
  hand, has a tide, and is near enough to a line. With the heading's switch on, only lines along its
  heading count. It goes to the nearest, and each line's levels are in order along it.
- A reject gets the first reason that applies, with the right tide gap or the right nearest line.
- A sounding only lacks a heading if the earliest and the latest positions within 5 seconds and
  100 m of it are the same.
- An edit never changes whether another sounding is a spike. Where edits overlap, the last wins, but
  none can keep a sounding that has no bottom.
- An edit's rows are exactly those that now hold one of its soundings or readings.
- A depth of zero or less is always rejected, and nothing is a spike while spike removal is off. The
  other soundings are judged in runs, which break just where the logging paused for too long.
- A sounding's window is itself and its neighbors on each side. With spike removal on, one that has
  a full window is a spike exactly when most of the window is deeper than it by more than the spike
  limit, or most is shallower by that much.
- Over a level bed, in a run of four or more, every false echo is found and every true one is kept.
  That's if the bed varies by no more than the spike limit, and the false echoes fill under half of
  each window and miss the bed by more than the limit plus that variation. At a run's end, the
  proof doesn't cover false echoes side by side that line up like a slope, or that are within about
  twice the limit of the bed. So if a run begins 4, 4, 5, 5, 5, the 4s may be kept, and today they
  are. `LevelBed` in rules/running_median.stet has the exact terms.
- No fit is offered while an offset that's over 15 minutes from it has a mismatch within a quarter
  plus 5 mm of its own, and none that was tried does better. Working out each offset's mismatch, and
  that a clear dip is offered, are only tested.
- No sounding, reading or line is read at or below a row that mentions feet, unless that row or one
  above it is marked for a warning. Spotting the word and showing the warning are only tested.
- The passes at a crossing keep to the same gap limit, and are corrected once in the same way. The
  sensor depth makes no difference between them.

The proofs don't rule out a panic. These are only tested:

- splitting a row into cells, choosing its columns, noticing their units, and reading a time or a
  number from a cell
- telling a comment or a heading from any other row of words, and taking a comment for a heading
- that adding a title or a note changes how no other row is read, and so no bed level
- spikes near the end of a run where the bed slopes or curves
- knowing a sounding by its time, position and depth, and turning a click, a drag or typed rows into
  an edit
- finding the gauge's readable rows for an edit, counting what an edit is missing, and listing each
  one in both files
- that names on the map don't overlap, which is proved only of their estimated sizes
- counting the soundings in runs that are too short to check
- measuring the distance to a line, which decides what's nearest and what's near enough
- which line a reject's mark is drawn on
- that the heading's switch leaves the spikes, the crossings and the best fit alone
- the `#` rows that list the corrections
- the times, reasons' names and sentences in the files, their order, and writing them as CSV text
- finding the crossings, scoring them, and the rest of fitting the clock offset
- all that the page shows, saves, brings back after a reload and downloads, and that its controls
  reach the right settings

The claims from end to end are on `exported`, in end_to_end.stet. The page tests also compare with a
small survey that was worked by hand. Another test recovers the example's known seabed to 0.1 m, and
another opens 50,000 soundings.

## Other rules and limits

### Reading the texts

- Lengths are meters on a flat grid, and dates put the year first. A time with a UTC offset is
  converted to UTC, and any other is taken as written. Blank rows, comments and headings are passed
  over, and nothing else is.
- Months, days, minutes and seconds need two digits, and an hour may have one. A date and a time can
  have a column each, in that order, if any heading calls them `Date` and `Time`, with or without
  `(UTC)`.
- A row that starts with `#` is never data. It's a comment if a space follows the `#`, or if it has
  no digit and no spreadsheet error. Otherwise it's listed as unreadable, as `#VALUE!,12,0,5` is.
- A heading has no number, `NaN` or spreadsheet error in it, and names every column. Failing that,
  it takes two of these: it's on top, it names a column, it gives another unit. Titles don't count,
  so it's on top unless there's a heading above it, or a row with all the figures for a reading.
- If the next row of data has commas, tabs or semicolons, a row with none of them is a title or a
  note, unless it names two columns, gives another unit, or has all the figures for a reading. It's
  listed as unreadable, and changes how no other row is read. Where only spaces divide the data, a
  title such as `Tide gauge` can still be taken for a heading, so put `# ` before it.
- Below the data's start, a heading that doesn't name every column or give a unit is only listed as
  unreadable. So if a second log begins `Time,Northing,Easting,Z`, rename its `Z`, or it's read in
  the first log's order.
- A first row of unknown words could be a logger's error, so it's listed among the rejects. The rows
  below it are still read, in the usual order of columns.
- If a heading has no columns to spare, those with unknown names are taken in the usual order, and
  Data says so. A name is still known with `m`, `meters` or `metres` after it, but outside a comment
  not with more, as in `y (meters OSGB)`.
- An unknown name that starts with `north` is never taken for an easting, nor one with `east` for a
  northing. The rows are left out until you rename it. That goes for a row of words that isn't taken
  for a heading too, though between spaces it needs two such names. It doesn't go for a comment.
- A comment counts as a heading if, without its `#`, it would name every column, in any unit, and
  has as many columns as the next row of data. So `# time,y,x,depth_ft` is one, unless that row is
  cut short. Other comments stay comments, even one that gives only units.
- Where a heading has rivals for one column, `raw depth` beats `depth`, `easting` beats `E` or `x`,
  and `name` beats `id`. Between equals, such as `tide` and `water level`, the rows are left out
  until you rename one.
- A gauge's height of -9 m or lower is taken for a code for "no reading". It's left out and listed
  under Data, as is one over 50 m. Neither disputes another row, and the gap limit applies to the
  readings that remain. A false 0 can't be told from a real one, so it's believed until you
  strike it out.
- Tide rows that disagree about one time are all left out. So are a line under 1 m long, and a
  second line with the same name.
- Units aren't converted. If a heading or a row of units gives a length in feet, inches, yards,
  fathoms, mm, cm, dm or km, the rows from there to the next heading are left out. Under a column
  headed `unit` or `units`, a row that gives one of those is left out by itself.
- If the row of words just under a heading gives another unit anywhere, the rows are only read if
  its cells line up with the heading's and the unit is under a column that isn't read. To line up,
  it needs a cell for each of the heading's, with `Date` and `Time` as two, and can't be a sentence.
  Spare separators at the end don't count. Blank rows, comments and notes may come between.
  Further down, a row of words only counts if it fits the columns and its unit is over a length.
- Among ordinary words, `in` isn't inches. That takes at least one such word, and no fewer than
  there are units, zones and time formats, of which one that starts the row counts twice. So
  `Time in UTC` is a note, and `UTC m m in` and `time in` are units. It can be wrong either way:
  `BST in force` is taken for inches, and `clock in` isn't. It's always inches in `(in)` or
  `depth_in`, alone between separators, or at the end of a heading's cell.
- If any row of a text has the word `ft`, `feet` or `fathoms`, in any case and even in `depth_ft`,
  and that row or a later one is read and not left out, Data and Export warn that the text may not
  be in meters. They name the first such row. No other unit brings a warning, and the files don't
  change.
- Between tabs or semicolons, `1,250` is 1.25.
- A repeated row is a second sounding, so a log that's pasted twice is exported twice.
- An export that's pasted back as soundings is read by its raw columns, and isn't corrected twice.

### Correcting and placing

- A long gap is over 20 minutes between gauge readings, unless you change that under Limits. It can
  be from 1 minute to 6 hours, and is listed in the export.
- The clock offset is the boat's, against the gauge's. A lag between the sounder and the positions
  isn't corrected, and nor are heave, squat or the speed of sound.
- A sounding with several faults gets the first of: unreadable, no bottom, by hand, spike, no tide,
  off line.
- A tie goes to the line that's listed first. Where lines cross, a sounding goes to the nearer,
  whichever the boat was running, so a mismatch there shows as a notch in the profile. That's unless
  *Follow the boat's heading* is on.

### Following the boat's heading

- The switch is under Limits. It's off in a new survey and in one that was saved before there was a
  switch. While it's off, both files are as they were without it.
- While it's on, a sounding goes to a line within *Furthest off line* that the boat was heading
  along, either way, to within 30 degrees. Of several, it goes to the nearest. Its chainage, its
  offset and any mark are on that line, and the `# Lines:` row of both files gives the rule.
- The heading runs from the earliest to the latest position logged within 5 seconds and 100 m of the
  sounding, both inclusive, with the distance to the millimeter. Rows with one time are taken as
  they were pasted. Every readable row counts, whatever its verdict, its edits or the longest pause.
  So a fix that's lost to 0,0 is passed over, but a jump of 100 m or less can still turn the heading
  of the soundings 5 seconds to either side. A boat lying still heads wherever its position drifts.
- A sounding that's near a line, but none that the boat was heading along, is `Off line`, and its
  detail says why. It never falls back on the nearest line, which the boat may have been crossing.
- So is one with no heading, because those two positions are the same. If soundings are over 5
  seconds apart, that's all of them. One that's near no line at all has its usual detail.
- Passing over far positions is slow if tens of thousands of rows share one time. With 50,000 spread
  over a kilometer, the switch takes most of a minute. A thousand to each time are no trouble.
- The switch changes no bed level, spike verdict, crossing or best fit.

### Spikes

- A spike is judged on raw depths, so a real obstruction that's only a few soundings wide is taken
  for one, as may the tip of a sharp ridge or trough. Where the bed changes by more than the limit
  from one sounding to the next, a spike can take its neighbors with it. Spikes are drawn on the
  profile, pinned to its edge if off its scale.
- Near a run's end, where soundings lack some of their neighbors, a lone false echo on an even
  slope is rejected, and the slope's own soundings are kept. The echo has to be deeper than both
  soundings beside it, or shallower than both, by more than the limit, and can't be the first or
  last. The slope has to hold for a window and one sounding more, which is 8 with 3 neighbors.
  Each step has to be within the limit of the median step, and between none and twice it, though on
  an uneven slope that isn't always enough.
  On any other steep bed, or with two false echoes side by side, one near an end may still be kept,
  and the good soundings beyond it may be lost. The middle one or two of a run that's shorter than a
  window are judged as if they had all their neighbors.
- At the ends of a run an even slope is kept, but a large step is taken for false echoes. Depths
  of 1, 1, 5, 5, 5 could be a quay wall or two fish, and a reject is seen where a wrong bed level
  isn't. That reaches as many soundings from the end as there are neighbors, which may be 25.
- A run of three can only lose its middle sounding, and a shorter one none. So if soundings are
  further apart than the longest pause, no spike is found.
- While spike removal is on, Export warns how many of the soundings on a line were in runs of fewer
  than four, and a `#` row in both files says so too. If there are none, nothing is said.

### Crossings and the best fit

- Crossings can't check the sensor depth. It moves both passes alike, so it has to be measured on
  the boat. The page says so, and Export warns while it's still 0.
- Crossings use soundings that are off line too. The path breaks at a step that's faster than
  15 m/s, so a position that jumps to 0,0 makes no crossings.
- Two stretches of track, each about 10 m long, cross at most once, so that the jitter of a boat
  lying still adds few crossings. Only a stretch's first and last 500 steps are searched.
- A best fit is offered to the nearest 30 s, and only where three or more crossings show a clear dip.
- None is offered if another of the slider's offsets, over 15 minutes from the best, has a mismatch
  no larger than the best's plus a quarter plus 5 mm. An offset has no mismatch if it compares under
  three crossings, or under half as many as the fullest does.
- Only the slider's four hours are tried, so a clock that's further out can still get a false fit.
  The page says so beside any fit.
- A smaller jump in position can still make false crossings. So in the best fit and its curve, a
  crossing's mismatch counts for no more than the larger of 0.1 m and five times the median size of
  the mismatches at that offset. Of two middle sizes, the median is the larger. The mismatch figure,
  the table of crossings and the export count every crossing in full.

### Edits

- A kept sounding is never a spike, but every other reason for rejection still applies. A rejected
  one has the reason `By hand`, and its detail is the note. A struck reading is listed under Data,
  gives no tide and disputes no other row. The gap limit applies to the readings that remain.
- Where edits overlap, the later wins. Spikes are still judged on the whole raw log, so an edit
  changes no neighbor's verdict. A sounding that's rejected by hand leaves the boat's path as a
  spike does, and a kept spike rejoins it.
- A typed range covers its readable rows, which include those with no bottom and disputed readings.
  One that's backward, or has none, is refused.
- An edit knows its soundings by time, position and depth, and its readings by time and height, with
  lengths to the millimeter. It follows them if their rows move, and identical rows are edited
  together. If some are no longer in the text, Edits says how many and Export warns, until they
  return. Identical rows count as one there.
- Both files get a row such as `# Edit: rejected soundings 12 40-43 (Weed)` for each edit that
  covers anything, even if a later one overrules it. They follow the other `#` rows, in the order
  made, with the rows as they're numbered now.
- A note with a comma or a quote puts its `#` row in quotes. In a reject's detail, one that could
  run as a spreadsheet's formula gets a `'` before it.
- A click picks the mark that it's on, or else the nearest across. A drag picks all that the chart
  draws along that stretch, from every pass. A sounding with no line to go to or no bottom isn't
  drawn, and nor is a spike with no tide or a disputed reading, so type its row. A mark that's above
  or below its chart's scale is pinned to the edge.
- A kept sounding in a run of fewer than four still counts as unchecked. A struck reading counts as
  a row that isn't used, but not as a problem.

### The map and the tabs

- On a phone the six tabs keep to one row. If that's too tight, each count drops under its title.
- A line's name is left out while it would overlap another. Names keep their size, so zooming in, by
  up to 8 times, makes room for more. The chosen line's name always shows.

### Saving

- The survey outlasts a reload if it fits the browser's 5 MB or so. If not, the page warns you. Each
  text then comes back as you last left it, or empty, with a notice that it was lost until you
  replace it. A browser that has never had room to save anything opens on the example.
- The edits all come back, or else none does, with a notice that they were lost until you dismiss it
  or make another. A browser that has refused every write since before there were edits gives no
  such notice. Starting a new survey clears them, and asks first.

## Known limits

- A title with separators, such as `Level,Chart Datum`, can be taken for a heading.
- A gauge's code of 9.99 is believed.
- Near a run's end, a lone false echo on a slightly uneven slope can be kept, and so can a step
  within twice the limit.
- A burst of false echoes that's longer than the neighbors is kept, and pasting a log twice doubles
  each burst.
- A boat that swings on a mooring flatters the crossings' score.
- A crossing can be missed where two passes share a position.
- The crossings' table sorts negative eastings backward.
- Dozens of passes over one line make changes to the spike settings slow.
- The clock's slider keeps the last survey's range until a reload.
- Files that are opened over the example keep its settings and its other texts.
- In a full browser, a reload brings back older settings with no notice.

## The code

In site/src, rules/ is the pipeline and most of its claims, input/ reads the text, output/ writes
the files, and drawing/ lays out the charts. None of those has a var or a view. survey.stet is the
state, saved_texts.stet and saved_edits.stet keep it across a reload, and app.stet and views/ are
the page. If you change a step in survey.stet, change it in end_to_end.stet too.

It uses Stet's look, data tables, tabs, dialog, toasts, uploads, icons, code view and zoomable.
It leaves extra/panes, since the sidebar gains nothing from being wider and has to dock on a phone.
That dock isn't a dialog's sheet, which is modal and would block the charts. It leaves tooltips,
since the hints should stay in sight. Stet has no charts here, so those are plain SVG. The edits
are a plain list and not a data table, since their order decides which wins and mustn't be sorted
away. A stretch is dragged on the chart itself, so it leaves the range slider.
