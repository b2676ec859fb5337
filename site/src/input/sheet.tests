const columns: List<Column> = [
  Column { label: "easting", names: ["easting", "x"] },
  Column { label: "depth", names: ["depth"] },
]

fn read(text: Str) -> Sheet<Text> {
  read_sheet(text, columns, (row, cells) => "{row}: {cells.join("|")}")
}

fn problems(text: Str) -> List<Text> { read(text).bad_rows.map(bad => "{bad.row}: {bad.problem}") }

test "rows keep their numbers past blanks, comments and the heading" {
  sheet = read("\u{feff}# Tuesday\r\nx,depth\r\n\r\n1,2\r\n3,4,\r\n")
  expect sheet.items == ["4: 1|2", "5: 3|4"]
  expect sheet.notes == ["Passed over 1 row starting with #."]
  expect sheet.bad_rows.is_empty()
}

test "a heading says which column is which, until the next one" {
  expect read("Depth (m),quality,Easting\n5,good,7\nx,depth\n8,6").items == ["2: 7|5", "4: 8|6"]
}

test "a column with an unknown name is used only if it's the one left, and that's said" {
  sheet = read("dpt,x\n5,7")
  expect sheet.items == ["2: 7|5"]
  expect sheet.notes == ["The column “dpt” is taken to be the depth."]
  expect problems("dpt,x,speed\n5,7,2") == ["2: The heading has no column called “depth”."]
}

test "a row with too few or too many cells is a problem" {
  expect problems("1,2,5\noops")
    == ["1: Expected 2 columns, but found 3.", "2: Expected 2 columns, but found 1."]
}

test "no row of data goes missing, whatever is in it" (rows: List<Text>) {
  text = rows.map(row => "1" + row.replace("\n", "").replace("\r", "")).join("\n")
  sheet = read_sheet(text, columns, (row, _) => Int(row))
  numbers = sheet.items + sheet.bad_rows.map(bad => Int(bad.row))
  expect numbers.sorted() == List.filled_by(rows.size, i => i + 1)
}

test "feet are never taken for meters" {
  expect problems("x,Depth (ft)\n1,2")
    == ["2: The heading says feet, but lengths have to be in meters."]
  expect read("x,depth,draft_ft\n1,2,3").items == ["2: 1|2"]
}
