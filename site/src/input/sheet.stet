// Pasted text as a table. Each row that isn't blank, a comment or a header is either read, or
// listed with its problem.
import ../rules/soundings { BadRow }
import ./cells { split_cells }
import ./columns { Column }
import ./layout { layout_of, usual_layout }
import ./other_units { mentions_feet }
import ./row_kinds { Sorter, is_entry, is_passed_over }

const not_a_comment =
  "It starts with #, but looks like data. For a comment, put a space after the #."

// The notes tell of rows that were passed over, and of anything that had to be assumed. The
// page warns of `feet_row`, which mentions feet or fathoms.
pub data Sheet<T> {
  items: List<T> = [],
  bad_rows: List<BadRow> = [],
  notes: List<Text> = [],
  feet_row: Size? = none,
}

// A row that has a cell for each wanted column, in their order. Rows are numbered from 1.
pub data Row { number: Size, text: Text, cells: List<Text> }

pub fn read_sheet(text: Str, columns: [Column]) -> Sheet<Row> {
  spec pasted = with_line_feeds(text).lines()
  claim every number: Size {
    result.items.count(row => row.number == number)
        + result.bad_rows.count(bad => bad.row == number)
      == Int(is_entry(pasted, number, columns))
  }

  // A row's cells come from the row that has its number.
  claim every row in result.items {
    1 <= row.number <= pasted.size
      and row.text == pasted[row.number - 1]
      and row.cells.size == columns.size
      and every cell in row.cells { split_cells(row.text).has(cell) }
  }

  claim every later in 0..result.items.size {
    every earlier in 0..later { result.items[earlier].number < result.items[later].number }
  }

  plain = with_line_feeds(text)
  rows = plain.lines()
  var sheet = Sheet<Row> {}, layout = usual_layout(columns), comments = 0
  var sorter = Sorter(rows, columns)
  for index, row in rows {
    invariant sorter.is_at(rows, index, columns)
    invariant every number: Size {
      sheet.items.count(each => each.number == number)
          + sheet.bad_rows.count(bad => bad.row == number)
        == Int(number <= index and is_entry(pasted, number, columns))
    }

    invariant every each in sheet.items { each.number <= index }

    number = index + 1
    (kind, cells) = sorter.next(rows, index, columns)
    match kind {
      :comment => comments += 1
      :commented_header(header) =>
        layout = layout_of(header.written, header.names, :any_unit, columns)
      :header => {
        layout = layout_of(row, cells, :plain, columns)
        sheet.notes.append(layout.assumptions(columns))
      }
      :units | :words_under_header => layout.heed(row, :under_header, columns)
      :words => layout.heed(row, :elsewhere, columns)
      :blank | :hashed_data | :note | :figures => {}
    }

    if kind is :hashed_data {
      sheet.bad_rows.push(BadRow { row: number, text: row, problem: not_a_comment })
    } else if not is_passed_over(kind) {
      sheet.items.push(Row {
        number,
        text: row,
        cells: layout.pick(cells, columns),
      }) catch problem {
        sheet.bad_rows.push(BadRow { row: number, text: row, problem: problem.sentence })
      }
    }
  }

  if comments > 0 {
    sheet.notes.push("Passed over {comments.with_noun("row")} starting with #.")
  }

  sheet
}

// A row may end in LF, CR LF or a bare CR, and `lines` only knows the first two.
pub fn with_line_feeds(text: Str) -> Text {
  claim not result.bytes.has('\r')

  text.replace("\r\n", "\n").replace("\r", "\n")
}

// What a reader made of a text's table, given the items that it found and the rows that it refused.
// Every other row counts as used.
pub fn sheet_of<T>(
  text: Str,
  take table: Sheet<Row>,
  take items: List<T>,
  take refused: List<BadRow>,
) -> Sheet<T> {
  proved require every later in 0..table.items.size {
    every earlier in 0..later { table.items[earlier].number < table.items[later].number }
  }

  claim identical(result.items, items)
  claim is_permutation(result.bad_rows, table.bad_rows + refused)
  claim every row in table.items {
    (any bad in refused { bad.row == row.number })
      or is_warned_of(text, row.number, result.feet_row)
  }

  left_out = Set.of(refused.map(bad => bad.row))
  last_used = table.items.last_where(row => not left_out.has(row.number))?.number else 0
  var bad_rows = table.bad_rows
  bad_rows.append(refused)
  bad_rows.sort_by(bad => bad.row)
  Sheet { items, bad_rows, notes: table.notes, feet_row: find_feet(text, last_used) }
}

// The first row that mentions feet, unless it's below the last row that's used.
fn find_feet(text: Str, last_used: Size) -> Size? {
  spec rows = with_line_feeds(text).lines()
  claim every used in 1..=last_used { is_warned_of(text, used, result) }
  claim if result is some(row) {
    1 <= row <= min(last_used, rows.size) and mentions_feet(rows[row - 1])
  }

  plain = with_line_feeds(text)
  index = try plain.lines().find_where(row => mentions_feet(row))
  if index < last_used { index + 1 } else { none }
}

// If the row that's used, or any above it, mentions feet, the warning names that one or a higher.
pub spec fn is_warned_of(text: Str, used: Int, feet_row: Size?) -> Bool {
  opaque
  every index, row in with_line_feeds(text).lines() {
    if index < used and mentions_feet(row) { feet_row is some(warned) and warned <= index + 1 }
  }
}

pub fn Row.refused(self, problem: Str) -> BadRow { BadRow { row: @number, text: @text, problem } }
