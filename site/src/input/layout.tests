// Which fault is given for the rows under a header that has several.
import ../fates { fates_of }
import ../small_survey { on_line_a, one_sounding }
import ./helpers { problems, says_feet }
import ./readers { read_soundings }

test "another unit is the fault that's given, before a wrong axis or rival names" {
  expect fates_of(on_line_a("time,north_osgb,east_osgb,depth_ft\n{one_sounding}"))
    == ["2: Unreadable. {says_feet}"]
  expect fates_of(on_line_a("time,x,y,depth,Depth (m)\nUTC,m,m,ft,m\n{one_sounding},5")).last()
    == "3: Unreadable. {says_feet}"
}

test "rival names are the fault that's given, before a column that isn't named" {
  expect fates_of(on_line_a("time,x (ft),y,depth,Depth (m)\n{one_sounding},5")) == [
    "2: Unreadable. Both “depth” and “Depth (m)” could be the depth. Rename the one that isn't.",
  ]
}

test "a wrong axis is the fault that's given, before rival names" {
  expect problems(read_soundings("time,north_osgb,depth,Depth (m)\n{one_sounding}"))
    == ["2: “north_osgb” can't be taken for the easting. Rename that column to say what it is."]
}

test "a lower row's fault replaces a higher one's, and a row with none clears nothing" {
  log =
    "time,x,y,depth_ft\n{one_sounding}\nUTC,m,m,m\n{one_sounding}\n-,north_a,-,-\n{one_sounding}"
  expect problems(read_soundings(log))[2..] == [
    "4: {says_feet}",
    "5: “north_a” can't be taken for the easting. Rename that column to say what it is.",
    "6: “north_a” can't be taken for the easting. Rename that column to say what it is.",
  ]
}
