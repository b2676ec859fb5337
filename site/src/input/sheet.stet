// Pasted text as a table. Each row that isn't blank, a comment or a header is either read, or
// listed with its problem. A header is a row of column names. The page's messages call it a
// heading, but in the code that word is kept for the boat's direction.
import ../rules/soundings { BadRow }
import ./cells { fitted, has_separator, read_number, read_time, split_cells }
import ./columns { Column, count_named, units_in }
import ./layout { Layout, layout_of, usual_layout }
import ./other_units { mentions_feet }

const not_a_comment =
  "It starts with #, but looks like data. For a comment, put a space after the #."

// The notes tell of rows that were passed over, and of anything that had to be assumed. The
// page warns of `feet_row`, which mentions feet or fathoms.
pub data Sheet<T> {
  items: List<T> = [],
  bad_rows: List<BadRow> = [],
  notes: List<Text> = [],
  feet_row: Size? = none,
}

// A row that has a cell for each wanted column, in their order. Rows are numbered from 1.
pub data Row { number: Size, text: Text, cells: List<Text> }

pub fn read_sheet(text: Str, columns: [Column]) -> Sheet<Row> {
  spec pasted = with_line_feeds(text).lines()
  claim every number: Size {
    result.items.count(row => row.number == number)
        + result.bad_rows.count(bad => bad.row == number)
      == Int(is_entry(pasted, number, columns))
  }

  // A row's cells come from the row that has its number.
  claim every row in result.items {
    1 <= row.number <= pasted.size
      and row.text == pasted[row.number - 1]
      and row.cells.size == columns.size
      and every cell in row.cells { split_cells(row.text).has(cell) }
  }

  claim every later in 0..result.items.size {
    every earlier in 0..later { result.items[earlier].number < result.items[later].number }
  }

  plain = with_line_feeds(text)
  rows = plain.lines()
  heeded = without_notes(rows, columns)
  commented = commented_headers(heeded, columns)
  top = top_row(heeded, commented, columns)
  var sheet = Sheet<Row> {}, comments = 0, is_under_header = false
  var layout = usual_layout(columns)

  for index, row in rows {
    invariant every number: Size {
      sheet.items.count(each => each.number == number)
          + sheet.bad_rows.count(bad => bad.row == number)
        == Int(number <= index and is_entry(pasted, number, columns))
    }

    invariant every each in sheet.items { each.number <= index }

    if row.is_blank() { continue }
    cells = split_cells(row)
    is_note = heeded[index].is_empty()
    if is_comment(row, cells, columns) {
      if commented.get(index) is some(given) {
        layout = copy given
        is_under_header = true
      } else {
        comments += 1
      }
    } else if starts_with_hash(row) {
      sheet.bad_rows.push(BadRow { row: index + 1, text: row, problem: not_a_comment })
    } else if not is_note and is_header(row, cells, columns, top == index) {
      // A row of units can look like a header, as "date,time,ft" does.
      if is_under_header and count_named(cells, columns) < columns.size {
        layout.heed(row, :under_header, columns)
        is_under_header = false
      } else {
        layout = layout_of(row, cells, :plain, columns)
        sheet.notes.append(layout.assumptions(columns))
        is_under_header = true
      }
    } else {
      if not is_note {
        if could_be_units(cells) {
          layout.heed(row, if is_under_header { :under_header } else { :elsewhere }, columns)
        }

        is_under_header = false
      }

      sheet.items.push(Row {
        number: index + 1,
        text: row,
        cells: layout.pick(cells, columns),
      }) catch problem {
        sheet.bad_rows.push(BadRow { row: index + 1, text: row, problem: problem.sentence })
      }
    }
  }

  if comments > 0 {
    sheet.notes.push("Passed over {comments.with_noun("row")} starting with #.")
  }

  sheet
}

// A row may end in LF, CR LF or a bare CR, and `lines` only knows the first two.
pub fn with_line_feeds(text: Str) -> Text {
  claim not result.bytes.has('\r')

  text.replace("\r\n", "\n").replace("\r", "\n")
}

// The first row that mentions feet, unless it's below the last row that's used.
pub fn find_feet(text: Str, last_used: Size) -> Size? {
  spec rows = with_line_feeds(text).lines()
  claim every used in 1..=last_used { is_warned_of(text, used, result) }
  claim if result is some(row) {
    1 <= row <= min(last_used, rows.size) and mentions_feet(rows[row - 1])
  }

  plain = with_line_feeds(text)
  index = try plain.lines().find_where(row => mentions_feet(row))
  if index < last_used { index + 1 } else { none }
}

// If the row that's used, or any above it, mentions feet, the warning names that one or a higher.
pub spec fn is_warned_of(text: Str, used: Int, feet_row: Size?) -> Bool {
  opaque
  every index, row in with_line_feeds(text).lines() {
    if index < used and mentions_feet(row) { feet_row is some(warned) and warned <= index + 1 }
  }
}

pub fn Row.refused(self, problem: Str) -> BadRow { BadRow { row: @number, text: @text, problem } }

// There's a row with this number, and it isn't blank, a comment or a header.
pub spec fn is_entry(rows: [Str], number: Int, columns: [Column]) -> Bool {
  if not 1 <= number <= rows.size { return false }
  row = rows[number - 1]
  if row.is_blank() { return false }
  if starts_with_hash(row) { return not is_comment(row, split_cells(row), columns) }
  heeded = without_notes(rows, columns)
  top = top_row(heeded, commented_headers(heeded, columns), columns)
  heeded[number - 1].is_empty() or not is_header(row, split_cells(row), columns, top == number - 1)
}

// This is worded from the engineer's side, and doesn't ask what a comment or a header is. Unless
// she put "# " before it, a row is never passed over if one of its cells is a number, starts with a
// digit, or is NaN, #VALUE! or #N/A.
pub proof fn data_is_never_passed_over(rows: [Str], number: Int, columns: [Column], cell: Text) {
  require 1 <= number <= rows.size, not rows[number - 1].is_blank()
  require not opening(rows[number - 1]).starts_with("# ")
  require split_cells(rows[number - 1]).has(cell)
  require read_number(cell) is not none
    or (cell.size > 0 and '0' <= cell[0] <= '9')
    or cell == "NaN"
    or cell == "#VALUE!"
    or cell == "#N/A"

  claim is_entry(rows, number, columns)
}

// The rows with each title or note left empty, so that it can't change how another is read. One can
// only be told from a header if the next row of data has separators. Going up from the bottom, no
// row is searched twice.
fn without_notes(rows: [Str], columns: [Column]) -> List<Str> {
  var heeded = rows.list(), searched = rows.size
  var is_separated = rows.any(row => has_separator(row) and could_be_read(row, columns))
  if not is_separated { return heeded }

  for index, row in reverse rows {
    if not could_be_note(row, columns) { continue }
    if rows[index..searched].first_where(each => could_be_read(each, columns)) is some(below) {
      is_separated = has_separator(below)
    }

    searched = index
    if is_separated { heeded[index] = "" }
  }

  heeded
}

fn could_be_note(row: Str, columns: [Column]) -> Bool {
  if has_separator(row) or starts_with_hash(row) or could_be_read(row, columns) { return false }
  cells = split_cells(row)
  count_named(cells, columns) < 2 and units_in(row, cells, columns).all(unit => unit is none)
}

// Where a header would be expected, past any titles, unless a comment above it was one.
fn top_row(rows: [Str], commented: Map<Int, Layout>, columns: [Column]) -> Int? {
  top = try rows.find_where(row => {
    could_be_read(row, columns)
      or (not starts_with_hash(row) and is_header(row, split_cells(row), columns, true))
  })

  if commented.any((index, _) => index < top) { none } else { top }
}

// The row has a number for each length, and a time if one is wanted. No header could make a
// reading of any other.
fn could_be_read(row: Str, columns: [Column]) -> Bool {
  if starts_with_hash(row) { return false }
  cells = split_cells(row)
  numbers = cells.count(cell => read_number(cell) is not none)
  times = cells.count(cell => read_time(cell) is not none)
  numbers >= columns.count(column => column.content is :length)
    and times >= columns.count(column => column.content is :time)
}

// The comments that name every column and have as many as the next row of data, by their index.
// Going up from the bottom, no row is searched twice.
fn commented_headers(rows: [Str], columns: [Column]) -> Map<Int, Layout> {
  var found = Map<Int, Layout>(), next_data = List<Text>(), searched = rows.size
  for index, row in reverse rows {
    if not starts_with_hash(row) { continue }
    text = row.replace("#", "")
    cells = split_cells(text.trim_start())
    if columns.any(column => column.find_in(cells, :any_unit).is_empty()) { continue }
    if not is_comment(row, split_cells(row), columns) { continue }

    if rows[index..searched].first_where(is_row_of_data) is some(below) {
      next_data = split_cells(below)
    }

    searched = index

    // A tab after the # may only be a space, or may end a column that's headed "#".
    written = if fitted(cells, next_data) is none { text[..] } else { text.trim_start() }
    header = fitted(split_cells(written), next_data) else continue
    found[index] = layout_of(written, header, :any_unit, columns)
  }

  found
}

fn is_row_of_data(row: Str) -> Bool { not starts_with_hash(row) and split_cells(row).any(is_data) }

fn opening(row: Str) -> Str { row.trim_start().trim_prefix("\"") }

fn starts_with_hash(row: Str) -> Bool { opening(row).starts_with("#") }

// A spreadsheet writes #VALUE! or ##### for a cell that it can't show. So unless a space follows
// the #, a row is only a comment if nothing in it could be data.
fn is_comment(row: Str, cells: [Text], columns: [Column]) -> Bool {
  if not starts_with_hash(row) { return false }
  if opening(row).starts_with("# ") { return true }
  if row.bytes.any(c => c.is_digit()) { return false }
  is_hashed_out =
    cells.any(cell => cell.starts_with("###")) or cells.all(cell => cell.starts_with("#"))
  not cells.any(is_data) and not (is_hashed_out and cells.size >= columns.size)
}

// A header has no data in it, and names every column. Failing that, it takes two lesser signs.
fn is_header(row: Str, cells: [Text], columns: [Column], is_at_top: Bool) -> Bool {
  if cells.size < columns.size or cells.any(is_data) { return false }
  named = count_named(cells, columns)
  names_some = named > 0 and cells.any(cell => cell != cells[0])
  gives_unit = units_in(row, cells, columns).any(unit => unit is not none)
  named == columns.size or [is_at_top, names_some, gives_unit].count(sign => sign) >= 2
}

fn is_data(cell: Text) -> Bool {
  cell.get(0) is some('0'..='9') or read_number(cell) is not none or is_failed_value(cell)
}

// What loggers and spreadsheets write in place of a number.
fn is_failed_value(cell: Str) -> Bool {
  cell.equals_no_case_ascii("NaN")
    or cell == "#N/A"
    or (cell.starts_with("#") and (cell.ends_with("!") or cell.ends_with("?")))
}

// Units may be in a header, in a row of their own below it, or in one that wasn't recognized. So
// any row without a number or a time can give them, and they hold until the next header.
fn could_be_units(cells: [Text]) -> Bool {
  cells.all(cell => read_number(cell) is none and read_time(cell) is none)
}
