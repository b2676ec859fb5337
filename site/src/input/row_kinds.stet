// What kind each row of a pasted text is. A header is a row of column names. The page's messages
// call it a heading, but in the code that word is kept for the boat's direction.
import ./cells { fitted, has_separator, read_number, read_time, split_cells }
import ./columns { Column, count_named, units_in }

pub type Kind =
  | blank
  | comment
  | commented_header(Header)
  | hashed_data  // It starts with #, but may be data.
  | note         // A title or a note, which changes how no other row is read.
  | header
  | units               // It's just under a header and looks like one, as "date,time,ft" does.
  | words_under_header  // It has no number or time, so it may give units.
  | words               // The same, anywhere else.
  | figures

// A comment's text without its #, and the names in it.
pub data Header { written: Text, names: List<Text> }

// A row is on top until there's been a header or a reading, so titles may come above it.
type Place = on_top | under_header | further_down

// An entry is either read or listed with its problem. The other kinds are passed over.
pub table is_passed_over(kind: Kind) -> Bool {
  :blank or :comment or :commented_header(_) or :header or :units => true
  else => false
}

// Goes down the rows of a text, one at a time, so that their cells needn't all be kept. It has
// looked ahead for the two kinds that depend on the data below them.
pub type Sorter { notes: Set<Int>, commented: Map<Int, Header>, place: Place }

pub fn Sorter.new(rows: [Str], columns: [Column]) -> Sorter {
  claim result.is_at(rows, 0, columns)

  notes = find_notes(rows, columns)
  Sorter { commented: find_commented_headers(rows, notes, columns), notes, place: :on_top }
}

// The kind and the cells of the next row, which has this index.
pub fn Sorter.next(edit self, rows: [Str], index: Size, columns: [Column]) -> (Kind, List<Text>) {
  proved require index < rows.size and @is_at(rows, index, columns)
  claim is_passed_over(result.0) != is_entry(rows, index + 1, columns)
  claim result.1 == split_cells(rows[index])
  claim @is_at(rows, index + 1, columns)

  row = rows[index]
  cells = split_cells(row)
  kind = @kind_of(index, row, cells, columns)
  prove @notes.has(index) == find_notes(rows, columns).has(index)
  prove (@place is :on_top) == is_on_top(rows, index, columns)
  @place = @place.after(kind, row, columns)
  (kind, cells)
}

fn Sorter.kind_of(self, index: Size, row: Str, cells: [Text], columns: [Column]) -> Kind {
  if row.is_blank() { return :blank }
  if starts_with_hash(row) {
    if not is_comment(row, cells, columns) { return :hashed_data }
    return if @commented.get(index) is some(header) { :commented_header(header) } else { :comment }
  }

  if @notes.has(index) { return :note }
  if is_header(row, cells, columns, @place is :on_top) {
    is_units = @place is :under_header and count_named(cells, columns) < columns.size
    return if is_units { :units } else { :header }
  }

  if has_figures(cells) { return :figures }
  if @place is :under_header { :words_under_header } else { :words }
}

fn Place.after(self, kind: Kind, row: Str, columns: [Column]) -> Place {
  match kind {
    :blank | :comment | :hashed_data | :note => self
    :header | :commented_header(_) => :under_header
    :units | :words_under_header | :words | :figures => {
      is_title = self is :on_top and not could_be_read(row, columns)
      if is_title { :on_top } else { :further_down }
    }
  }
}

// There's a row with this number, and it isn't blank, a comment or a header.
pub spec fn is_entry(rows: [Str], number: Int, columns: [Column]) -> Bool {
  if not 1 <= number <= rows.size { return false }
  row = rows[number - 1]
  if row.is_blank() { return false }
  if starts_with_hash(row) { return not is_comment(row, split_cells(row), columns) }
  find_notes(rows, columns).has(number - 1)
    or not is_header(row, split_cells(row), columns, is_on_top(rows, number - 1, columns))
}

// The sorter is for these rows, and has been through just those above the index.
pub spec fn Sorter.is_at(self, rows: [Str], index: Int, columns: [Column]) -> Bool {
  opaque
  notes = find_notes(rows, columns)
  (@place is :on_top) == is_on_top(rows, index, columns) and every each in 0..rows.size {
    @notes.has(each) == notes.has(each)
      and @commented.has(each) == find_commented_headers(rows, notes, columns).has(each)
  }
}

spec fn is_on_top(rows: [Str], index: Int, columns: [Column]) -> Bool {
  every above in 0..index { not is_header_or_reading(rows, above, columns) }
}

spec fn is_header_or_reading(rows: [Str], index: Int, columns: [Column]) -> Bool {
  (row, notes) = (rows[index], find_notes(rows, columns))
  if row.is_blank() { return false }
  if starts_with_hash(row) {
    return is_comment(row, split_cells(row), columns)
      and find_commented_headers(rows, notes, columns).has(index)
  }

  not notes.has(index)
    and (could_be_read(row, columns) or is_header(row, split_cells(row), columns, true))
}

// This is worded from the engineer's side, and doesn't ask what a comment or a header is. Unless
// she put "# " before it, a row is never passed over if one of its cells is a number, starts with a
// digit, or is NaN, #VALUE! or #N/A.
pub proof fn data_is_never_passed_over(rows: [Str], number: Int, columns: [Column], cell: Text) {
  require 1 <= number <= rows.size, not rows[number - 1].is_blank()
  require not opening(rows[number - 1]).starts_with("# ")
  require split_cells(rows[number - 1]).has(cell)
  require read_number(cell) is not none
    or (cell.size > 0 and '0' <= cell[0] <= '9')
    or cell == "NaN"
    or cell == "#VALUE!"
    or cell == "#N/A"

  claim is_entry(rows, number, columns)
}

// A title or a note can only be told from a header if the next row of data has separators. Below
// the last of the data, it's enough that some of it had them.
fn find_notes(rows: [Str], columns: [Column]) -> Set<Int> {
  var notes = Set<Int>()
  if not rows.any(row => has_separator(row) and could_be_read(row, columns)) { return notes }

  candidates = indexes_where(rows, row => could_be_note(row, columns))
  is_separated = next_below(candidates, rows.size, index => {
    if could_be_read(rows[index], columns) { some(has_separator(rows[index])) } else { none }
  })

  for i, index in candidates {
    if is_separated[i] else true { notes.add(index) }
  }

  notes
}

fn could_be_note(row: Str, columns: [Column]) -> Bool {
  if has_separator(row) or starts_with_hash(row) or row.is_blank() { return false }
  if could_be_read(row, columns) { return false }
  cells = split_cells(row)
  count_named(cells, columns) < 2 and units_in(row, cells, columns).all(unit => unit is none)
}

// The comments that name every column and have as many as the next row of data, by their index.
fn find_commented_headers(rows: [Str], notes: Set<Int>, columns: [Column]) -> Map<Int, Header> {
  candidates = indexes_where(rows, row => is_comment_with_names(row, columns))
  next_data = next_below(candidates, rows.size, index => {
    if notes.has(index) { none } else { cells_of_data(rows[index]) }
  })

  var found = Map<Int, Header>()
  for i, index in candidates {
    cells = next_data[i] else continue
    text = rows[index].replace("#", "")

    // A tab after the # may only be a space, or may end a column that's headed "#".
    found[index] = header_over(cells, text.trim_start()) else header_over(cells, text) else continue
  }

  found
}

fn is_comment_with_names(row: Str, columns: [Column]) -> Bool {
  if not starts_with_hash(row) { return false }
  text = row.replace("#", "")
  names = split_cells(text.trim_start())
  columns.all(column => not column.find_in(names, :any_unit).is_empty())
    and is_comment(row, split_cells(row), columns)
}

fn cells_of_data(row: Str) -> List<Text>? {
  if starts_with_hash(row) { return none }
  cells = split_cells(row)
  if cells.any(is_data) { cells } else { none }
}

fn header_over(cells: [Text], written: Str) -> Header? {
  Header { written, names: try fitted(split_cells(written), cells) }
}

fn indexes_where(rows: [Str], is_wanted: fn(Str) -> Bool) -> List<Int> {
  List.filled_by(rows.size, index => index).filter(index => is_wanted(rows[index]))
}

// For each start, the first thing that `look_at` finds in the rows below it. The starts are in
// order, so by going up from the bottom, no row is searched twice.
fn next_below<T: Owned + Copy>(starts: [Int], rows: Size, look_at: fn(Int) -> T?) -> List<T?> {
  var found = List<T?>(), nearest: T? = none, searched = rows
  for start in reverse starts {
    for index in start + 1..searched {
      nearest = look_at(index) else continue
      break
    }

    searched = start
    found.push(nearest)
  }

  found.reverse()
  found
}

fn opening(row: Str) -> Str { row.trim_start().trim_prefix("\"") }

fn starts_with_hash(row: Str) -> Bool { opening(row).starts_with("#") }

// The row starts with #, but so do #VALUE! and #####, which a spreadsheet writes for a cell that it
// can't show. So unless a space follows the #, it's only a comment if nothing in it could be data.
fn is_comment(row: Str, cells: [Text], columns: [Column]) -> Bool {
  if opening(row).starts_with("# ") { return true }
  if row.bytes.any(c => c.is_digit()) { return false }
  is_hashed_out =
    cells.any(cell => cell.starts_with("###")) or cells.all(cell => cell.starts_with("#"))
  not cells.any(is_data) and not (is_hashed_out and cells.size >= columns.size)
}

// A header has no data in it, and names every column. Failing that, it takes two lesser signs.
fn is_header(row: Str, cells: [Text], columns: [Column], is_on_top: Bool) -> Bool {
  if cells.size < columns.size or cells.any(is_data) { return false }
  named = count_named(cells, columns)
  if named == columns.size { return true }

  names_some = named > 0 and cells.any(cell => cell != cells[0])
  gives_unit = units_in(row, cells, columns).any(unit => unit is not none)
  [is_on_top, names_some, gives_unit].count(sign => sign) >= 2
}

// The row has a number for each length, and a time if one is wanted. No header could make a
// reading of any other.
fn could_be_read(row: Str, columns: [Column]) -> Bool {
  if starts_with_hash(row) { return false }
  cells = split_cells(row)
  numbers = cells.count(cell => read_number(cell) is not none)
  times = cells.count(cell => read_time(cell) is not none)
  numbers >= columns.count(column => column.content is :length)
    and times >= columns.count(column => column.content is :time)
}

fn has_figures(cells: [Text]) -> Bool {
  cells.any(cell => read_number(cell) is not none) or cells.any(cell => read_time(cell) is not none)
}

fn is_data(cell: Text) -> Bool {
  cell.get(0) is some('0'..='9') or read_number(cell) is not none or is_failed_value(cell)
}

// What loggers and spreadsheets write in place of a number.
fn is_failed_value(cell: Str) -> Bool {
  cell.equals_no_case_ascii("NaN")
    or cell == "#N/A"
    or (cell.starts_with("#") and (cell.ends_with("!") or cell.ends_with("?")))
}
