# Soundings to Seabed Profiles

The sea rises and falls while a survey boat measures it, so the boat's raw depths can't be compared.
This web page removes the tide, false echoes and the sensor's offset from them. It gives a coastal
engineer the level of the seabed along each survey line, against one reference height.

The page has no server, and what you paste stays in your browser. It's written in Stet, whose pages
are experimental, and it has only been tried in Chromium. To serve it, run `stet run --watch`, which
needs Node 22.15 or later.

## From three texts to an export

The page opens on a made-up survey whose clock is wrong. Choose *Use my own data* to clear it.

1. Under **Data**, paste or drop in your soundings, your tide gauge's readings and your planned
   lines. Data lists the rows that it can't use, and says why.
2. Under **Survey**, adjust the clock offset, the sensor depth and spike removal. Watch whether the
   levels agree at the crossings, which are where the boat crossed its own path. The curve over the
   clock's slider shows the mismatch that each offset would give. Point at a profile to see how one
   level was worked out.
3. Where the page is wrong, overrule it. Click or drag on a profile to keep or reject soundings,
   click the tide chart to strike out a reading, or keep a spike from Rejects. **Edits** lists what
   you did, and also takes typed rows, such as `12` or `40-43`.
4. Check the figures under **Crossings** and **Rejects**. Then go to **Export**, and download the
   bed levels and the rejects as two CSV files. Each begins with `#` rows that list the corrections.

### An example

Paste this into *Soundings*. Each depth is measured down from the sensor.

```
time,easting,northing,depth
2026-09-14 10:00:00,0,0,5.00
2026-09-14 10:00:10,20,0,5.11
2026-09-14 10:00:20,40,0,5.22
2026-09-14 10:00:30,60,0,2.00
2026-09-14 10:00:40,80,0,5.44
2026-09-14 10:00:50,100,0,5.55
```

Paste this into *Tide gauge*. Each height is measured up from the gauge's zero.

```
time,height
2026-09-14 10:00,1.0
2026-09-14 10:20,2.2
```

Paste this into *Planned lines*.

```
name,start easting,start northing,end easting,end northing
A,0,0,100,0
```

Set *Sensor depth* to 0.5, and open Export. A bed level is
`gauge zero + tide - sensor depth - raw depth`, in meters above the reference height. The gauge zero
is 0 here, so line A gets these levels:

| Row | Along the line | Tide | Raw depth | Bed level |
|-|-|-|-|-|
| 2 | 0.000 | 1.000 | 5.000 | -4.500 |
| 3 | 20.000 | 1.010 | 5.110 | -4.600 |
| 4 | 40.000 | 1.020 | 5.220 | -4.700 |
| 6 | 80.000 | 1.040 | 5.440 | -4.900 |
| 7 | 100.000 | 1.050 | 5.550 | -5.000 |

Row 5 is a false echo, so it's among the rejects as a spike.

## What's proved

These rules are proved for any texts, settings and edits, from the pasted text to the rows of the
two files.

- **Every sounding ends up on one line or in the rejects.** Each row that isn't blank, a comment or
  a header is in the files exactly once, and nothing else is. A row with a number, `NaN`, `#VALUE!`
  or `#N/A` in a cell is never passed over, unless it starts with `# `.
- **No tide is guessed.** A sounding only gets a level if the gauge has a reading at its corrected
  time, or one on each side that are no further apart than *Longest tide gap*. The tide is then
  within a millimeter of the straight line between them. The readings are all those that remain
  once the unreadable, the disputed and the struck are left out.
- **Each correction applies exactly once.** A level is the sum above, from the untouched raw depth,
  with the tide at the boat's time plus one clock offset.
- **A level is where it says it is.** Walk its chainage along its line and its offset to the right,
  and you're within 2 mm of its pasted easting and northing.
- **What you reject stays out.** A sounding has no level if the last edit to cover it rejected it.
- **No line has a sounding from a boat that was crossing it,** while *Follow the boat's heading* is
  on. Crossing means that the heading was over 45 degrees off the line.
- **That switch changes no bed level.** A row that has one with it on and off has the same one.

Those rules would still hold if every sounding were rejected. The next ones say which are kept, and
each is proved of one step.

- A readable planned line of 1 m or more is only left out if another has its name.
- A readable sounding gets a level exactly when it has a bottom, isn't rejected as a spike or by
  hand, has a tide, and has a line to go to. It goes to the nearest such line, or the first listed
  of two that tie. Each line's levels are in order along it.
- Any other readable sounding gets the first of these reasons that applies: no bottom, by hand,
  spike, no tide, off line. Any tide gap or nearest line that the reason names is the right one.
- A sounding only lacks a heading if the two positions that would give it are the same.
- A depth of zero or less has no bottom. The other soundings are judged for spikes in runs, which
  break just where the logging paused for too long. Nothing is a spike while spike removal is off.
- A sounding's window is itself and its neighbors on each side. If it has them all, it's a spike
  exactly when most of the window is deeper by more than the spike limit, or most is shallower.
- Over a level bed, in a run of four or more, every false echo is found and every true one is kept.
  The bed has to vary by no more than the limit. The false echoes have to fill under half of each
  window, and miss the bed by more than the limit plus that variation. This doesn't cover false
  echoes side by side at a run's end, if they line up like a slope or are within about twice the
  limit of the bed. `LevelBed`, in rules/running_median.stet, has the exact terms.
- An edit never changes whether another sounding is a spike. Where edits overlap, the last wins, but
  none can keep a sounding that has no bottom. An edit's rows are exactly those that now hold one of
  its soundings or readings.
- No offset that was tried does better than a best fit that's offered. Any that's over 15 minutes
  from it has a mismatch that's larger by more than a quarter plus 5 mm.
- The two passes at a crossing get their tides and corrections as soundings do, and the sensor depth
  makes no difference between them.
- No sounding, reading or line is used at or below a row that mentions feet, unless that row or a
  higher one is marked for a warning.

## What's only tested

The proofs don't rule out a panic, and they leave the following to the tests.

- **Reading the text is only tested.** No proof says that a good row is read, or that its numbers
  come from the right columns and are in meters. That includes telling headers, comments and notes
  apart, and spotting a mention of feet.
- **The page is only tested.** The proofs are about a function that works out the files' rows, and
  the page takes the same steps by itself. Tests check that it downloads the same rows, that the
  right data and settings reach each step, and what it shows, saves and brings back. Names on the
  map are only proved not to overlap by their estimated sizes.
- **The files' wording is only tested.** That's their times, reasons, sentences and `#` rows, the
  order of those, and writing them as CSV.
- **Some of placing is only tested.** That's measuring the distance to a line, the heading's limit
  of 30 degrees, and which line a reject is drawn on. So is the rule that the heading's switch
  changes no spike, crossing or best fit.
- **Some spikes are only tested.** That's those near a run's end where the bed slopes or curves, and
  counting the soundings in runs that are too short to check.
- **Making an edit is only tested.** That's turning a click, a drag or typed rows into one, knowing
  its soundings and readings again, and counting those that are missing.
- **Crossings are only tested.** That's finding and scoring them, working out each offset's
  mismatch, and offering a fit when there's a clear dip.

The tests also paste the example above, compare the page with a survey that was worked by hand,
recover the made-up survey's seabed to 0.1 m, and open 50,000 soundings.

## The other rules

### Cells

- Commas, tabs, semicolons or spaces can separate the cells. Between tabs or semicolons, `1,250` is
  1.25. Lengths are meters on a flat grid.
- Dates put the year first. Months, days, minutes and seconds need two digits, and an hour may have
  one. A time with a UTC offset is converted to UTC, and any other is taken as written.
- A date and then a time can have a column each. A header has to call them `Date` and `Time`, with
  or without `(UTC)`.
- A gauge's height of -9 m or lower is taken for a code for "no reading". It's unreadable, as is one
  over 50 m. Rows that disagree about one time are disputed, and are all left out, but an unreadable
  or struck row disputes nothing.
- A line under 1 m long is left out, and so is a second line with the same name.
- A repeated row is a second sounding, so a log that's pasted twice is exported twice.
- An export that's pasted back as soundings is read by its raw columns, and isn't corrected twice.

### Headers, comments and notes

A header is a row of column names, which the page's messages call a heading. With one, the columns
can come in any order. Without one, they come in the usual order, which is the example's.

- A header has no number, `NaN` or spreadsheet error in it, and names every column. Failing that, it
  needs two of three signs: it's on top, it names a column, or it gives another unit. It's on top
  unless there's a header above it, or a row with all the figures for a reading.
- A first row of unknown words could be a logger's error, so it's listed as unreadable. The rows
  below it are still read.
- A row that starts with `#` is never data. It's a comment if a space follows the `#`, or if it has
  no digit and no spreadsheet error. Otherwise it's unreadable, as `#VALUE!,12,0,5` is.
- A comment counts as a header if it names every column, in any unit, and has as many columns as the
  next row of data. So `# time,y,x,depth_ft` is one, but a comment with only units isn't.
- If the next row of data has commas, tabs or semicolons, a row with none is a title or a note. That
  is, unless it names two columns, gives another unit, or has all the figures for a reading. A title
  or a note is listed as unreadable, and changes how no other row is read.
- A name may have `m`, `meters` or `metres` after it. Only in a comment may it have something else,
  as `Depth (meter)` and `y (meters OSGB)` do.
- If a header has no columns to spare, those with unknown names are taken in the usual order, and
  Data says so.
- An unknown name that starts with `north` is never taken for an easting, nor one with `east` for a
  northing. The rows are left out until you rename it. That also goes for any other row of words
  but a comment, though between spaces it takes two such names.
- Where two names could be one column, `raw depth` beats `depth`, `easting` beats `E` or `x`, and
  `name` beats `id`. Between equals, such as `tide` and `water level`, the rows are left out until
  you rename one.

### Units

- Units aren't converted. If a header or a row of units gives a length in feet, inches, yards,
  fathoms, mm, cm, dm or km, the rows from there to the next header are left out. Under a column
  called `unit` or `units`, a row that gives one of those is left out by itself.
- A row of words just under a header may only give another unit for a column that isn't read, and it
  has to line up to show that. It needs a cell for each of the header's, with `Date` and `Time` as
  two, and can't be a sentence. Spare separators at its end don't count, nor do blank rows, comments
  and notes above it. Further down, a row of words only counts if it fits the columns and its unit
  is over a length.
- The word `in` is always inches in `(in)` or `depth_in`, alone between separators, or at the end of
  a header's cell. Elsewhere it isn't inches if the row has an ordinary word, and no fewer of those
  than of units, zones and time formats. A zone or a format that starts the row counts twice. So
  `Time in UTC` is a note, while `UTC m m in` and `time in` are units.
- A row mentions feet if it has the word `ft`, `feet` or `fathoms`, in any case and even in
  `depth_ft`. If that row or a later one is used, Data and Export name the first such row, and warn
  that the text may not be in meters. The files carry no such warning, and no other unit brings one.

### Tides, lines and the boat's heading

- *Longest tide gap* is under Limits. It starts at 20 minutes, can be from 1 minute to 6 hours, and
  is listed in the export.
- The clock offset is the boat's, against the gauge's. The page doesn't correct a lag between the
  sounder and the positions, or heave, squat or the speed of sound.
- A sounding can go to any line within *Furthest off line*. So where lines cross, a mismatch shows
  as a notch in the profile, whichever line the boat was running.
- To avoid that, turn on *Follow the boat's heading*, under Limits. It's off in a new survey, and in
  one that was saved without it. A sounding can then only go to a line that the boat was heading
  along, either way, to within 30 degrees. Its chainage, its offset and any mark are on that line,
  and the `# Lines:` row of both files gives the rule.
- With the switch on, a sounding near a line is `Off line` if it has no heading or was running none
  of the near lines, and its detail says which. If soundings are over 5 seconds apart, none has a
  heading.
- The heading runs from the earliest to the latest position within 5 seconds and 100 m of the
  sounding, both inclusive, to the millimeter. Every readable row counts, whatever its verdict, its
  edits or the longest pause, and rows with one time are taken as they were pasted. So a fix that's
  lost to 0,0 is passed over.

### Spikes

- Spikes are judged on raw depths. A real obstruction that's only a few soundings wide is taken for
  one, and so may be the tip of a sharp ridge or trough. Where the bed changes by more than the
  limit from one sounding to the next, a spike can take its neighbors with it.
- A run's ends are the soundings that lack some of their neighbors, which may be up to 25. There an
  even slope is kept, but a large step is taken for false echoes. Depths of 1, 1, 5, 5, 5 could be a
  quay wall or two fish, and a reject is easier to notice than a wrong level.
- At an end, a lone false echo on an even slope is rejected, and the slope is kept. The echo can't
  be first or last, and has to be deeper than both soundings beside it, or shallower, by more than
  the limit. The slope has to hold for a window and one sounding more. Each of its steps has to be
  within the limit of the median step, and between none and twice that step.
- If a run is shorter than a window, its middle one or two are judged as if they had all their
  neighbors. A run of three can only lose its middle sounding, and a shorter one loses none. So no
  spike is found if soundings are further apart than the longest pause.
- While spike removal is on, Export and a `#` row in both files count any soundings on a line that
  were in runs of fewer than four, even those that you kept by hand.

### Crossings and the best fit

- Crossings can't check the sensor depth, so it has to be measured on the boat. The page says so,
  and Export warns while it's still 0.
- The boat's path takes in soundings that are off line and spikes that you kept, but not other
  spikes or soundings that you rejected. It breaks at a step that's faster than 15 m/s, so a jump to
  0,0 makes no crossings.
- Two stretches of track, each about 10 m long, cross at most once, so a boat lying still adds few
  crossings. Only a stretch's first and last 500 steps are searched.
- A best fit is offered to the nearest 30 s, and only where the mismatch has a clear dip. An offset
  has no mismatch if it compares under three crossings, or under half as many as the fullest does.
- Only the slider's four hours are tried, so a clock that's further out can get a false fit. The
  page says so beside any fit.
- A small jump in position can make false crossings. So in the best fit and its curve, a mismatch
  counts for at most five times the median size at that offset, or 0.1 m if that's more. Of two
  middle sizes, the median is the larger. Everywhere else, each crossing counts in full.

### Edits

- A sounding that you keep is never a spike, but any other reason can still reject it. One that you
  reject has the reason `By hand`, with your note as its detail. Data lists a struck reading as a
  row that isn't used, but doesn't count it as a problem.
- A click picks the mark that it's on, or else the nearest across. A drag picks all that the chart
  draws along that stretch, from every pass. A mark that's off its chart's scale, as a spike may be,
  is pinned to the edge.
- The charts don't draw a sounding with no bottom or no line to go to, a spike with no tide, or a
  disputed reading, so type its row. A typed range covers all of its readable rows, and is refused
  if it's backward or has none.
- An edit knows its soundings by time, position and depth, and its readings by time and height, to
  the millimeter. It follows them if their rows move, and treats identical rows as one. While any
  are missing from the text, Edits says how many and Export warns.
- Both files get a row such as `# Edit: rejected soundings 12 40-43 (Weed)` for each edit that
  covers anything, even if it's overruled. These follow the other `#` rows, in the order that you
  made them, and use the rows' present numbers.
- A note with a comma or a quote puts its `#` row in quotes. In a reject's detail, a note that could
  run as a spreadsheet's formula gets a `'` before it.

### The screen and saving

- On a phone the six tabs keep to one row. If that's too tight, each count drops under its title.
- The map leaves out a line's name while it would overlap another, but always shows the chosen
  line's. Names keep their size, so zooming in, by up to 8 times, makes room for more.
- The survey outlasts a reload if it fits the browser's 5 MB or so, and the page warns you if it
  doesn't. Each text then comes back as you last left it, or else empty, with a notice until you
  replace it. A browser that has never had room to save anything opens on the made-up survey.
- Either all the edits come back or none does, with a notice until you dismiss it or make another.
  There's no notice in a browser that has refused every write since before the page had edits.
  Starting a new survey clears the edits, and asks first.

## Known limits

- A title with separators, such as `Level,Chart Datum`, can be taken for a header. So can one such
  as `Tide gauge`, where only spaces divide the data. Put `# ` before it.
- A second log under `Time,Northing,Easting,Z` is read in the first log's order, and that row is
  only listed as unreadable. Rename its `Z` to `Depth`.
- The rule for `in` can be wrong either way. `BST in force` is taken for inches, and `clock in`
  isn't.
- A gauge's code of 9.99 is believed, and so is a false 0, until you strike it out.
- Near a run's end, a lone false echo on a slightly uneven slope can be kept, and so can a step
  within twice the limit, as in 4, 4, 5, 5, 5. So can two false echoes side by side on a slope, or
  one on any other steep bed. Good soundings near them may be lost.
- A burst of false echoes that's longer than *Neighbors each side* is kept, and pasting a log twice
  doubles each burst.
- A false position within 100 m can turn the heading of the soundings around it, and put one on a
  line that the boat was crossing. A boat lying still heads wherever its position drifts.
- A boat that swings on a mooring flatters the crossings' score.
- A crossing can be missed where two passes share a position.
- The crossings' table sorts negative eastings backward.
- Dozens of passes over one line make changes to the spike settings slow.
- The heading's switch takes most of a minute if 50,000 rows share one time and are spread over a
  kilometer. A thousand rows to each time are no trouble.
- The clock's slider keeps the last survey's range until a reload.
- Files that you open over the made-up survey keep its settings and its other texts.
- In a full browser, a reload brings back older settings with no notice.

## The code

`stet prove` proves the claims, and `stet test` runs the tests, some of which need Chromium.

In site/src, input/ reads the texts, rules/ is the pipeline, output/ writes the files, and drawing/
lays out the charts. survey.stet holds the state, saved_texts.stet and saved_edits.stet keep it
across a reload, and app.stet and views/ are the page. The claims from end to end are on `exported`,
in end_to_end.stet, so if you change a step in survey.stet, change it there too.

The page uses Stet's look, data tables, tabs, dialog, toasts, uploads, icons, code view and
zoomable. Its charts are plain SVG, since Stet has none here. It leaves out these parts:

- It has no panes, since the sidebar gains nothing from being wider and has to dock on a phone. That
  dock isn't a dialog's sheet, which would block the charts.
- It has no tooltips, since the hints should stay in sight.
- The edits aren't in a data table, since their order matters and mustn't be sorted away.
- It has no range slider, since a stretch is dragged on the chart itself.
