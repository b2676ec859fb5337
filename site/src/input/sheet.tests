import ./helpers { easting_and_depth, problems, read_pairs }

test "rows keep their numbers past blanks, comments and the header" {
  sheet = read_pairs("\u{feff}# Tuesday\r\nx,depth\r\n\r\n1,2\r\n3,4,\r\n")
  expect sheet.items == ["4: 1|2", "5: 3|4"]
  expect sheet.notes == ["Passed over 1 row starting with #."]
  expect sheet.bad_rows.is_empty()
}

test "a row with too few or too many cells is a problem" {
  expect problems(read_pairs("1,2,5\noops"))
    == ["1: Expected 2 columns, but found 3.", "2: Expected 2 columns, but found 1."]
}

test "no row of data goes missing, whatever is in it" (rows: List<Text>) {
  text = rows.map(row => "1" + row.replace("\n", "").replace("\r", "")).join("\n")
  sheet = read_sheet(text, easting_and_depth)
  numbers = sheet.items.map(row => Int(row.number)) + sheet.bad_rows.map(bad => Int(bad.row))
  expect numbers.sorted() == List.filled_by(rows.size, i => i + 1)
}

test "a row with a figure in it never goes missing, however it starts" (rest: Text) {
  start = each("", "#", "\"#", "#VALUE!,", "NaN,", "x,depth,", "#\t")
  front = "{start}{rest.replace("\n", "").replace("\r", "")}"

  // The figure has to be a cell of its own, since "x;a,5" is a header with a column called "a,5".
  separator = ["\t", ";"].first_where(sign => front.contains(sign)) else ","
  row = "{front}{separator}5"
  is_marked_as_comment = row.trim_prefix("\u{feff}").trim().trim_prefix("\"").starts_with("# ")
  sheet = read_sheet(row, easting_and_depth)
  expect sheet.items.size + sheet.bad_rows.size == if is_marked_as_comment { 0 } else { 1 }
}

test "a stray quote doesn't let another separator make a header of a row with a figure" {
  expect problems(read_pairs("x,depth,\"\",\ta\t5")) == ["1: Expected 2 columns, but found 1."]
}

test "a comment doesn't take the row after a bare CR with it" {
  expect read_pairs("# Tuesday\r1,5").items == ["2: 1|5"]
}

type Cell = number | nan | excel_error | hashes | word | empty
type Separator = comma | tab | semicolon

table spelling(cell: Cell) -> Str {
  :number      => "12"
  :nan         => "NaN"
  :excel_error => "#VALUE!"
  :hashes      => "#####"
  :word        => "lost"
  :empty       => ""
}

table mark(separator: Separator) -> Str {
  :comma     => ","
  :tab       => "\t"
  :semicolon => ";"
}

test "no row goes missing, whichever of its cells have failed" (
  rows: List<(Cell, Cell)>,
  separator: Separator,
) {
  text = rows.map(((a, b)) => "{spelling(a)}{mark(separator)}{spelling(b)}").join("\n")
  sheet = read_sheet(text, easting_and_depth)
  numbers = sheet.items.map(row => Int(row.number)) + sheet.bad_rows.map(bad => Int(bad.row))
  is_blank = rows.map(cells => cells is (:empty, :empty) and separator is :tab)
  expect numbers.sorted()
    == List.filled_by(rows.size, i => i + 1).filter(row => not is_blank[row - 1])
}
