import ./helpers { has_the_reading, problems }
import ./readers { read_lines, read_soundings, read_tide }

test "cells may be split by commas, tabs, semicolons or spaces" {
  expect split_cells("a, 1.5,2") == ["a", "1.5", "2"]
  expect split_cells("a b\t1,5\t2") == ["a b", "1,5", "2"]
  expect split_cells("a;1,5;2") == ["a", "1,5", "2"]
  expect split_cells("  a   1.5 2") == ["a", "1.5", "2"]
  expect split_cells(`"a, b",1.5`) == ["a, b", "1.5"]
  expect split_cells(`"a,1.5`) == [`"a,1.5`]
}

test "a date and a time in two columns become one cell" {
  expect split_cells("2026-09-14 08:30 1.5") == ["2026-09-14 08:30", "1.5"]
  expect split_cells("Date,Time,Height") == ["Date Time", "Height"]
}

test "times are read to the millisecond" {
  expect read_time("1970-01-02 00:01") == 86_460_000
  expect read_time("1970/01/01 00:00:01.25") == 1250
  expect read_time("1970-01-01T00:01Z") == 60_000
  expect read_time("1970-01-01 01:00:05+01:00") == 5000
}

test "a time that would take a guess is refused" {
  expect read_time(each("08:30:00", "2026-09-14", "03/04/2026 08:30", "2026-02-30 08:30", ""))
    is none
}

test "a number may have a decimal comma, but has to be finite" {
  expect read_number("-1,5") == -1.5
  expect read_number("−2.25") == -2.25
  expect read_number(each("NaN", "inf", "1e999", "1,234.5", "5 m", "")) is none
}

test "a time with a UTC offset needs no seconds, and may have a space before the offset" {
  expect read_time(each("1970-01-01T01:05+01:00", "1970-01-01 01:05:00 +01:00")) == 300_000
}

type QuarterHours = Int where -48 <= it <= 56

test "any time that's read by itself is read with any offset, and moves by just that" (
  quarters: QuarterHours,
) {
  plain = "{each("2026-09-14T", "2026/09/14 ")}{each("08:30", "08:30:15", "23:59:59.25")}"
  (hours, minutes) = ((quarters.abs() / 4).zero_pad(2), (quarters.abs() % 4 * 15).zero_pad(2))
  offset = "{each("", " ")}{if quarters < 0 { "-" } else { "+" }}{hours}{each(":", "")}{minutes}"
  local = read_time(plain) else panic("a plain time is read")
  expect read_time("{plain}{offset}") == local - quarters * 900_000
  expect read_time("{plain}Z") == local
}

test "a time is the same with or without its hour's leading zero, but a minute needs its own" {
  (day, hour) = (each("2026-09-14T", "2026/09/14 "), each(0..=9))
  rest = "{each(":30", ":30:15", ":59:59.25")}{each("", "Z", "+01:00", " -0430")}"
  expect read_time("{day}0{hour}{rest}") is some(time) and read_time("{day}{hour}{rest}") == time
  expect read_time("{day}{hour}{each(":3", ":30:5", ":30 PM", ":30 +04", "")}") is none
}

test "a semicolon or a tab in a remark or a name doesn't cost the row" {
  remark = each(`"calm; clear"`, "calm; clear", "\t")
  sheet = read_soundings("time,x,y,depth,remark\n2026-09-14 08:30,10,20,6.25,{remark}")
  expect problems(sheet) == [] and sheet.items.size == 1
  expect read_lines("North; outer,0,0,9,9").items.map(line => line.name) == ["North; outer"]
}

// Writes a row as a spreadsheet would. Beside tabs and semicolons, numbers have decimal commas.
fn row_with(cells: [Text], separator: Str) -> Text {
  cells
    .map(cell => if separator == "," { Text(cell) } else { cell.replace(".", ",") })
    .map(cell => if cell.contains(separator) { "\"{cell}\"" } else { cell })
    .join(separator)
}

test "a remark never changes what's read from its row" (picks: List<u8>, place: u8) {
  pieces = [",", ";", "\t", " ", "calm", "5", "1,5"]
  remark = picks.map(pick => pieces[pick % pieces.size]).join("")
  separator = each(",", ";", "\t")
  var header: List<Text> = ["time", "height"], row: List<Text> = ["2026-09-14 08:30", "4.5"]
  header.insert(place % 3, "remark")
  row.insert(place % 3, remark)
  expect has_the_reading("{row_with(header, separator)}\n{row_with(row, separator)}")
}

test "a line's name may have any separator in it" {
  (separator, name) = (each(",", ";", "\t"), each("A, 1", "A; 1", "A\t1", "1;2,3"))
  expect read_lines(row_with([name, "0.5", "1", "2.5", "9"], separator)).items
      .map(line => line.name)
    == [name]
}

test "a stray tab at the end of each row is ignored" {
  expect has_the_reading("height,time\t\n4.5,2026-09-14 08:30\t")
}

test "a signed height with a decimal comma isn't taken for a time's offset" {
  expect read_tide(each("2026-09-14 08:30 +04,25", "2026-09-14 08:30:00 -01,25")).items == []
}
