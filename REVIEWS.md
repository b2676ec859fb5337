# Reviews

Each review is as it was written. These of its bugs are still open: 2 and 4 of the first, and 3, 4
and 5 of the second. The rest are mended. README.md has today's rules for the owner's gaps on a lost
fix, on feet, on columns that were swapped or corrected twice, on titles, and on a far-out clock.

## 2027-01-08, at 3cb22cf

I drove the built page in Chromium and read its downloads. Four bugs are below, and none is in the
heading's switch.

- **Placing and correcting.** 120 random surveys of 250 soundings, with the switch on and off,
  matched a separate model of the tide, gaps, levels, lines, chainages and offsets. They had tied
  and shuffled times. The switch changed no spike or crossing score.
- **Reading.** I tried notes and titles that resemble headings, rows of units, rival columns, odd
  times, a log pasted twice, and both exports pasted back.
- **Spikes.** I tried bursts at a run's ends, and about 10,000 random slopes.
- **The page.** I tried bad entries, a drag off the chart, an odd note, two tabs, Undo of an opened
  file, reloads, a full browser, a clock that's hours out, and the tabs at 375 px. With 150,000
  soundings on 305 lines, no step took 2 s.

Unless a case says otherwise, the settings are the defaults, the line is `A,0,0,100,0`, and the
gauge reads 1.0 at 10:00 and 10:20 on 2026-09-14. Depths in a list are a second and 2 m apart on A.

### Bugs, worst first

1. **Feet are exported as meters, under a row of units, if Date and Time come after the length.**

       Depth,Easting,Northing,Date,Time
       ft,m,m,yyyy-mm-dd,hh:mm:ss
       15,10,0,2026-09-14,10:00:00

   Row 3 should be refused, as it is with Date and Time first. README.md says that columns can come
   in any order, and that a row of units in feet leaves out the rows below. It's exported at
   -14.000, where the bed is at -3.572. Row 2 is listed as "Expected 4 columns, but found 5", and
   nothing mentions feet. The gauge does the same: under `Height,Date,Time` and
   `ft,yyyy-mm-dd,hh:mm`, a height of 3.0 is used as 3 m. It also refuses good rows: under
   `Easting,Northing,Depth,Heave,Date,Time` and `m,m,m,cm,yyyy-mm-dd,hh:mm:ss`, the row
   `10,0,5,3,2026-09-14,10:00:00` is rejected for centimeters, though its depth is in meters.

2. **A false echo on a steady slope is exported, and the true soundings around it are rejected.**
   The depths are 2, **5.6**, 3.5, 4.3, 5.4, 6.5, 7.6, 8.4, 9.2, 10, 10.8, 11.6, where the bed under
   the second is at 2.7. Only row 2 should be a spike. It meets README.md's terms for a lone false
   echo near a run's end: the bed's steps are 0.7 to 1.1, all within 0.3 of their median, and the
   echo is over 2 m deeper than both soundings beside it. Row 2 is exported at -4.600, which is
   2.9 m too low, and rows 1, 3 and 4 are rejected as spikes. It's the same reversed. With 2.7 in
   its place, all twelve are kept. Of 2,489 random slopes that met those terms, 5 kept the echo and
   57 more lost a true sounding. The first can be lost with no false echo at all, as in 2, 3.2, 3.5,
   3.9, 4.6, 5.3, 6.2, 7.4, 8.1, 8.8, 9.5, 10.2.

3. **The word "in", in a short note, rejects the rest of the log as inches.**

       2026-09-14 10:00:03,6,0,5
       Weed in the channel
       2026-09-14 10:00:04,8,0,5

   Only the note should be unreadable, as `Weed near the channel` is, since it gives no unit. It and
   every row below it are rejected with "The heading says inches, but lengths have to be in meters",
   though there's no heading. `All depths in metres` does the same, on top or under a heading, and
   so does the title `Survey in Portland Harbour`. README.md says that the rows below a first row of
   unknown words are still read. In the gauge's text, `Gauge back in` loses every later reading.

4. **False echoes at a run's end are kept over a flat bed, if they're within twice the limit.**
   Of the depths 4, 4, 5, 5, 5, 5, 5, 5, 5, 5, the first two should be spikes. README.md says that
   at the ends of a run "a sudden step is taken for false echoes". They're exported at -3.000, a
   meter above the bed, with no warning. So are three of them, and two at the far end. The same pair
   is rejected in the middle of the run, and 3.9, 3.9 is rejected at the start.

### For the owner to decide

README.md names each of these gaps, or its rules allow them. I saw each one, and each could hurt.

- **One lost fix puts a crossing boat's sounding on the wrong line, with the switch on.** Take
  `T,412000,5621000,412100,5621000` and `S,412050,5620950,412050,5621050`. Run 21 soundings east
  along T from 412030, with row 16 logged at 0,0. Row 11 goes to S, which the boat was crossing, and
  row 21 is rejected. Rejecting row 16 by hand mends neither. That follows the ticket's rule for the
  heading, but is what its first "must hold" is against. Should such positions count?
- **A depth can be corrected twice without a word.** Under
  `Time,Easting,Northing,Raw depth (meters),Depth`, the already corrected `Depth` is read, with no
  note under Data. With 5 and 4 in those cells the level is -3.000, and under `Raw depth (m)` it's
  -4.000. Likewise `Tide` silently beats `Water level (meters)`.
- **Feet are read as meters** under `# Depths in feet`, the title `Depths in feet`, a `depth_unit`
  column of `ft`, a space-separated `# Date Time Easting Northing Depth (ft)`, a space-separated row
  of units that has none for the time, or `# time,x,y,depth_ft` when the next row is cut short.
- **Easting and northing are swapped** under `time,y (meters),x (meters),depth`, which Data notes,
  and under a title followed by `Time,Northing,Easting,Z`, which it only lists as unreadable.
- **A gauge's code of 9.99 is believed,** though -9.99 isn't. At 10:10, between 1.0 and 1.2, it
  turns a level of -3.920 at 10:08 into +3.192.
- **Some bursts of false echoes are exported.** Four depths of 999 in a row give levels of -998. In
  a log that's pasted twice, a burst of two is kept. Of 2, 7, 7, 5, 6, 7, 8 and so on, both false
  7s are kept, and the 2, 5 and 6 are lost.
- **Soundings 6 s apart are all rejected** while the switch is on.
- **Running one line many times is slow.** Forty passes over 1 km, with half a meter of jitter, make
  about 75,000 crossings. Each change to the spike limit then takes 14 s, and a reload 18 s.

## 2027-01-08, second review, at 79f3b54

I drove the built page in Chromium, and looked where the review above hadn't. Five more bugs are
below. The code hasn't changed, so that review's four still stand. Cases use its defaults.

- **The best fit.** 420 made-up surveys with a known clock error, at random states of the tide. Some
  had a short or broken gauge record.
- **Crossings.** 70 grids at random angles, with positions rounded or jittering, and a moored boat.
- **Edits.** 15 runs of random overlapping edits matched a separate model, through shuffled rows and
  reloads. I also tried two tabs, a drag by touch, and a double click on Keep.
- **The page.** I tried what one survey leaves to the next, Undo after two files, blocked storage,
  sorting the crossings, years 0 and 9999, ragged rows, and a paste of 50,000 rows, which took 5 s.

### Bugs, worst first

1. **The best fit picks one of two equal dips, and moves a right clock by up to hours.** The gauge
   reads 1.0, 1.1, 1.3, 1.6, 2.0, 2.3, 2.5 and 2.6, every 20 minutes from 09:20. The clock is right,
   the bed is flat at -3.7, and the second pass reads 1 cm deep.

       2026-09-14 10:00:00,0,0,5
       2026-09-14 10:00:20,100,0,5
       2026-09-14 10:20:00,10,-10,5.31
       2026-09-14 10:20:10,30,10,5.31
       2026-09-14 10:20:20,50,-10,5.31
       2026-09-14 10:20:30,70,10,5.31

   The mismatch is 2 mm at 90 s and 1 mm at 2280 s, so the page should say that the crossings don't
   single out an offset. README.md offers a fit only for "a clear dip". It offers "Use the best fit,
   2280 s", which exports row 1 at -3.040, with 3 of 3 agreeing. With depths of 5.30 it offers -30 s.
   Larger surveys do it too. I made 200 with a right clock, 24 crossings, a 4 m tide and 2 cm of
   noise, and 5 were offered a fit that moves levels by 0.4 to 1.7 m. The worst was 6090 s, which
   turns -5.480 into -7.134, with 24 of 24 agreeing and no warning under Export.

2. **Feet are used as meters if the row of units has a cell more or fewer than the heading.** Here
   the gauge ends each row of values with a comma, which the page otherwise allows.

       time,height
       UTC,ft,
       2026-09-14 10:00,3.0,
       2026-09-14 10:20,3.0,

   README.md says that the rows below a row of units in feet are left out, and they are without the
   comma after `ft`. Both readings are used as 3 m, so a depth of 5 is exported at -2.000, where the
   bed is at -4.086. Data says only that “UTC” isn't a time. The soundings do the same under
   `Time,x,y,depth,remark` and `UTC,m,m,ft`, where a depth of 15 is exported at -14.000. Unlike the
   first review's bug 1, these have the columns in the usual order, and no column for the date.

3. **A crossing can be missed where the two passes share a logged position.** One pass, from
   10:00:00 with depths of 5, goes through 46,0 and 48,0 and 50,0 and 52,2 and 54,0. The other, from
   10:05:00 with depths of 5.3, goes through 50,4 and 52,2 and 50,0 and 50,-2 and 50,-4. That's from
   the north of the first to its south, so there should be one crossing that's 0.300 m out. There is
   if the second is run backward, or moved 1 cm east. The page says "The boat never crossed its own
   path", and the export has `# Crossings: none could be compared`. Grids logged at 5 Hz in whole
   meters lost 13 of 120 crossings, and at 10 Hz in tenths, 1 of 120. Those in centimeters lost none.

4. **The clock's slider keeps the last survey's range, which can hide the next one's best fit.**
   Type a clock offset of 9000, and click the slider. Under Data, choose *Clear everything* and then
   *Load the example*. It should offer -1380 s, as it does at first and after a reload. The slider
   runs from 0 to 14400, so it can't reach that, and the page says "The crossings don't single out
   an offset in this slider's range".

5. **The crossings' table sorts negative eastings backward.** Sort crossings at eastings of -110,
   -20, -9, 5, 20 and 100 by Easting. They should come in that order, but come as -9, -20, -110, 5,
   20, 100.

### For the owner to decide

README.md's rules allow these, or say nothing of them. I saw each one, and each could hurt.

- **A clock that's over two hours out can be given a false best fit.** One that was 9600 s slow was
  offered -2580 s. Then 24 of 24 crossings agreed, levels were up to 1.8 m out, and Export gave no
  warning. Should the fit look beyond the slider, or say that another offset may do as well?
- **A boat on a mooring flatters the score.** An hour of swinging through 20 m, logged before a
  survey whose three crossings are all 0.5 m out, turns "0.500 m RMS, 0 of 3 agree" into "0.027 m
  RMS, 3118 of 3121 agree". Should crossings that are far from every line count?
- **The title `Tide gauge` loses every reading below it,** unless a heading follows. It's taken for
  a heading with the height first, so Data says that “1.0” isn't a time. `Portland tide readings`
  loses them too, and `Depth survey of Portland harbour` loses the soundings.
- **Feet are read as meters** if the row of units is above the heading, or if a `unit` column gives
  `ft` on its first row and is blank below.
- **The example's clock offset stays with your own data,** if you open your files over it in place
  of choosing *Use my own data*. So does its made-up tide until you replace that, and the notice
  that it's an example goes.
- **In a full browser, a reload drops a changed setting with no notice.** The page warns beforehand,
  but afterward the texts are back and a sensor depth of 0.6 is 0 again.
