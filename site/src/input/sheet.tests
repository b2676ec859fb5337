import ./helpers { easting_and_depth, problems, read_pairs }

test "rows keep their numbers past blanks, comments and the heading" {
  sheet = read_pairs("\u{feff}# Tuesday\r\nx,depth\r\n\r\n1,2\r\n3,4,\r\n")
  expect sheet.items == ["4: 1|2", "5: 3|4"]
  expect sheet.notes == ["Passed over 1 row starting with #."]
  expect sheet.bad_rows.is_empty()
}

test "a row with too few or too many cells is a problem" {
  expect problems(read_pairs("1,2,5\noops"))
    == ["1: Expected 2 columns, but found 3.", "2: Expected 2 columns, but found 1."]
}

test "no row of data goes missing, whatever is in it" (rows: List<Text>) {
  text = rows.map(row => "1" + row.replace("\n", "").replace("\r", "")).join("\n")
  sheet = read_sheet(text, easting_and_depth)
  numbers = sheet.items.map(row => Int(row.number)) + sheet.bad_rows.map(bad => Int(bad.row))
  expect numbers.sorted() == List.filled_by(rows.size, i => i + 1)
}

test "a row with a figure in it never goes missing, however it starts" (rest: Text) {
  start = each("", "#", "\"#", "#VALUE!,", "NaN,", "x,depth,", "#\t")
  front = "{start}{rest.replace("\n", "").replace("\r", "")}"

  // The figure has to be a cell of its own, since "x;a,5" is a heading with a column called "a,5".
  separator = ["\t", ";"].first_where(sign => front.contains(sign)) else ","
  row = "{front}{separator}5"
  is_marked_as_comment = row.trim_prefix("\u{feff}").trim().trim_prefix("\"").starts_with("# ")
  sheet = read_sheet(row, easting_and_depth)
  expect sheet.items.size + sheet.bad_rows.size == if is_marked_as_comment { 0 } else { 1 }
}

test "a stray quote doesn't let another separator make a heading of a row with a figure" {
  expect problems(read_pairs("x,depth,\"\",\ta\t5")) == ["1: Expected 2 columns, but found 1."]
}

test "a spreadsheet's error isn't a comment, and a row that starts with # is never used" {
  row = each(
    "#VALUE!,5",
    `"#REF!",5`,
    " #N/A\t5",
    "########;5",
    "#WERT! 5",
    "#NAME?",
    "#N/A,",
    "#NV;#NV",
    "####,####",
    "\t#####",
    "#,5",
    "#1,5",
    `#VALUE!,5"`,
  )

  expect problems(read_pairs("{row}\n1,2\n{row}")) == ["1: {not_a_comment}", "3: {not_a_comment}"]
  expect read_pairs("{row}\n1,2\n{row}").items == ["2: 1|2"]
}

test "a comment is passed over, and leaves room for a heading" {
  comment = each("#", "#Tuesday", "#Calm, then windy", "########", "# 1,5", `"# Zero: 2 m, ODN"`)
  sheet = read_pairs("{comment}\ndpt,x\n5,7")
  expect sheet.items == ["3: 7|5"] and sheet.bad_rows.is_empty()
}

test "a comment doesn't take the row after a bare CR with it" {
  expect read_pairs("# Tuesday\r1,5").items == ["2: 1|5"]
}

test "a first row that names no column isn't a heading" {
  row = each("NaN,NaN", "nan,x", "x,#N/A", "x,x", "null,null", "no fix,no echo", "-,-", ",")
  expect read_pairs("{row}\n1,2").items == ["1: {row.replace(",", "|")}", "2: 1|2"]
}

test "further down, a heading has to name every column" {
  expect read_pairs("1,2\ndpt,x\n3,4").items == ["1: 1|2", "2: dpt|x", "3: 3|4"]
}

type Cell = number | nan | excel_error | hashes | word | empty
type Separator = comma | tab | semicolon

table spelling(cell: Cell) -> Str {
  :number      => "12"
  :nan         => "NaN"
  :excel_error => "#VALUE!"
  :hashes      => "#####"
  :word        => "lost"
  :empty       => ""
}

table mark(separator: Separator) -> Str {
  :comma     => ","
  :tab       => "\t"
  :semicolon => ";"
}

test "no row goes missing, whichever of its cells have failed" (
  rows: List<(Cell, Cell)>,
  separator: Separator,
) {
  text = rows.map(((a, b)) => "{spelling(a)}{mark(separator)}{spelling(b)}").join("\n")
  sheet = read_sheet(text, easting_and_depth)
  numbers = sheet.items.map(row => Int(row.number)) + sheet.bad_rows.map(bad => Int(bad.row))
  is_blank = rows.map(cells => cells is (:empty, :empty) and separator is :tab)
  expect numbers.sorted()
    == List.filled_by(rows.size, i => i + 1).filter(row => not is_blank[row - 1])
}

test "a comment is measured against the next row of data, past any row of words" {
  expect read_pairs("# depth,x\n\n# Calm\nno fix yet\n5,7").items == ["5: 7|5"]
  expect read_pairs("# depth,x\n# x,depth,speed\n5,7").items == ["3: 7|5"]
  expect read_pairs("# depth,x\n5,7,1\n5,7").items == ["3: 5|7"]
  expect read_pairs("5,7\n# depth,x").notes == ["Passed over 1 row starting with #."]
  expect read_pairs("#\tdepth\tx\n1\t5\t7").items == ["2: 7|5"]
}

test "the row under a commented heading is no more a heading than under any other" {
  expect read_pairs("{each("", "# ")}depth,x,rain\nm,m,mm\n5,7,0").items == ["2: m|m", "3: 7|5"]
}
