# Reviews

## 2027-01-08, at 3cb22cf

I drove the built page in Chromium and read its downloads. Four bugs are below, and none is in the
heading's switch.

- **Placing and correcting.** 120 random surveys of 250 soundings, with the switch on and off,
  matched a separate model of the tide, gaps, levels, lines, chainages and offsets. They had tied
  and shuffled times. The switch changed no spike or crossing score.
- **Reading.** I tried notes and titles that resemble headings, rows of units, rival columns, odd
  times, a log pasted twice, and both exports pasted back.
- **Spikes.** I tried bursts at a run's ends, and about 10,000 random slopes.
- **The page.** I tried bad entries, a drag off the chart, an odd note, two tabs, Undo of an opened
  file, reloads, a full browser, a clock that's hours out, and the tabs at 375 px. With 150,000
  soundings on 305 lines, no step took 2 s.

Unless a case says otherwise, the settings are the defaults, the line is `A,0,0,100,0`, and the
gauge reads 1.0 at 10:00 and 10:20 on 2026-09-14. Depths in a list are a second and 2 m apart on A.

### Bugs, worst first

1. **Feet are exported as meters, under a row of units, if Date and Time come after the length.**

       Depth,Easting,Northing,Date,Time
       ft,m,m,yyyy-mm-dd,hh:mm:ss
       15,10,0,2026-09-14,10:00:00

   Row 3 should be refused, as it is with Date and Time first. README.md says that columns can come
   in any order, and that a row of units in feet leaves out the rows below. It's exported at
   -14.000, where the bed is at -3.572. Row 2 is listed as "Expected 4 columns, but found 5", and
   nothing mentions feet. The gauge does the same: under `Height,Date,Time` and
   `ft,yyyy-mm-dd,hh:mm`, a height of 3.0 is used as 3 m. It also refuses good rows: under
   `Easting,Northing,Depth,Heave,Date,Time` and `m,m,m,cm,yyyy-mm-dd,hh:mm:ss`, the row
   `10,0,5,3,2026-09-14,10:00:00` is rejected for centimeters, though its depth is in meters.

2. **A false echo on a steady slope is exported, and the true soundings around it are rejected.**
   The depths are 2, **5.6**, 3.5, 4.3, 5.4, 6.5, 7.6, 8.4, 9.2, 10, 10.8, 11.6, where the bed under
   the second is at 2.7. Only row 2 should be a spike. It meets README.md's terms for a lone false
   echo near a run's end: the bed's steps are 0.7 to 1.1, all within 0.3 of their median, and the
   echo is over 2 m deeper than both soundings beside it. Row 2 is exported at -4.600, which is
   2.9 m too low, and rows 1, 3 and 4 are rejected as spikes. It's the same reversed. With 2.7 in
   its place, all twelve are kept. Of 2,489 random slopes that met those terms, 5 kept the echo and
   57 more lost a true sounding. The first can be lost with no false echo at all, as in 2, 3.2, 3.5,
   3.9, 4.6, 5.3, 6.2, 7.4, 8.1, 8.8, 9.5, 10.2.

3. **The word "in", in a short note, rejects the rest of the log as inches.**

       2026-09-14 10:00:03,6,0,5
       Weed in the channel
       2026-09-14 10:00:04,8,0,5

   Only the note should be unreadable, as `Weed near the channel` is, since it gives no unit. It and
   every row below it are rejected with "The heading says inches, but lengths have to be in meters",
   though there's no heading. `All depths in metres` does the same, on top or under a heading, and
   so does the title `Survey in Portland Harbour`. README.md says that the rows below a first row of
   unknown words are still read. In the gauge's text, `Gauge back in` loses every later reading.

4. **False echoes at a run's end are kept over a flat bed, if they're within twice the limit.**
   Of the depths 4, 4, 5, 5, 5, 5, 5, 5, 5, 5, the first two should be spikes. README.md says that
   at the ends of a run "a sudden step is taken for false echoes". They're exported at -3.000, a
   meter above the bed, with no warning. So are three of them, and two at the far end. The same pair
   is rejected in the middle of the run, and 3.9, 3.9 is rejected at the start.

### For the owner to decide

README.md names each of these gaps, or its rules allow them. I saw each one, and each could hurt.

- **One lost fix puts a crossing boat's sounding on the wrong line, with the switch on.** Take
  `T,412000,5621000,412100,5621000` and `S,412050,5620950,412050,5621050`. Run 21 soundings east
  along T from 412030, with row 16 logged at 0,0. Row 11 goes to S, which the boat was crossing, and
  row 21 is rejected. Rejecting row 16 by hand mends neither. That follows the ticket's rule for the
  heading, but is what its first "must hold" is against. Should such positions count?
- **A depth can be corrected twice without a word.** Under
  `Time,Easting,Northing,Raw depth (meters),Depth`, the already corrected `Depth` is read, with no
  note under Data. With 5 and 4 in those cells the level is -3.000, and under `Raw depth (m)` it's
  -4.000. Likewise `Tide` silently beats `Water level (meters)`.
- **Feet are read as meters** under `# Depths in feet`, the title `Depths in feet`, a `depth_unit`
  column of `ft`, a space-separated `# Date Time Easting Northing Depth (ft)`, a space-separated row
  of units that has none for the time, or `# time,x,y,depth_ft` when the next row is cut short.
- **Easting and northing are swapped** under `time,y (meters),x (meters),depth`, which Data notes,
  and under a title followed by `Time,Northing,Easting,Z`, which it only lists as unreadable.
- **A gauge's code of 9.99 is believed,** though -9.99 isn't. At 10:10, between 1.0 and 1.2, it
  turns a level of -3.920 at 10:08 into +3.192.
- **Some bursts of false echoes are exported.** Four depths of 999 in a row give levels of -998. In
  a log that's pasted twice, a burst of two is kept. Of 2, 7, 7, 5, 6, 7, 8 and so on, both false
  7s are kept, and the 2, 5 and 6 are lost.
- **Soundings 6 s apart are all rejected** while the switch is on.
- **Running one line many times is slow.** Forty passes over 1 km, with half a meter of jitter, make
  about 75,000 crossings. Each change to the spike limit then takes 14 s, and a reload 18 s.
