// The columns that a text needs, and the words that name them or give them another unit.
import ./cells { has_separator, plain_name }
import ./other_units {
  OtherUnit, is_plain_meters, is_prose, other_unit_in, starts_with_unit, without_the_word_in,
}

pub type Content = length | time | name

// `names` is what a header may call the column, in lower case with no spaces or punctuation. A
// later group of them only counts if the header has none from an earlier one. An unknown name that
// starts with `other_axis` is never taken for it.
pub data Column {
  label: Text,
  names: List<List<Text>>,
  content: Content = :length,
  other_axis: Text? = none,
}

// What may follow a name that's known. A header is held to a plain ending, since Data tells of any
// column that it then has to guess at or can't find. A comment that isn't recognized is passed
// over, order and units and all, so there a name may have any unit, however that's spelled.
pub type Ending = plain | any_unit

// The cells that name the column. "Depth (meters)" and "depth_m" have plain endings, and
// "depth_ft" and "Depth (meter)" don't. Those only count if no cell has a plain one.
pub fn Column.find_in(self, cells: [Text], ending: Ending = :plain) -> List<Int> {
  given = cells.map(cell => plain_name(cell))
  found = @best_named(cells.size, (i, name) => {
    given[i].strip_prefix(name) is some(rest) and (rest is "" | "utc" or is_plain_meters(rest))
  })

  if not found.is_empty() or ending is :plain or @content is not :length { return found }
  @best_named(cells.size, (i, name) => is_name_and_unit(cells[i], name))
}

// The cells that have a name from the first group that any of them does.
fn Column.best_named(self, count: Size, has_name: fn(Int, Str) -> Bool) -> List<Int> {
  for group in @names {
    found = List.filled_by(count, i => i).filter(i => group.any(name => has_name(i, name)))
    if not found.is_empty() { return found }
  }

  []
}

fn is_name_and_unit(cell: Str, name: Str) -> Bool {
  var matched = 0
  for at, c in cell.lower_ascii().bytes {
    if matched == name.size { return starts_with_unit(cell[at..]) }
    if c is not 'a'..='z' | '0'..='9' { continue }
    if c != name[matched] { return false }
    matched += 1
  }

  false
}

pub fn count_named(cells: [Text], columns: [Column]) -> Int {
  columns.count(column => not column.find_in(cells).is_empty())
}

pub fn Column.is_crossed_by(self, name: Str) -> Bool {
  @other_axis is some(axis) and plain_name(name).starts_with(axis)
}

pub fn Column.other_unit_in(self, cell: Str) -> OtherUnit? {
  if @content is not :length { return none }
  other_unit_in(cell, word => @names.any(group => group.has(word)))
}

// The cells as they're searched for units. Among ordinary words "in" isn't inches, but it is in a
// cell of its own, or where the row's cells name a column, as in "time,Tiefe in".
pub fn unit_words(row: Str, cells: [Text], columns: [Column]) -> List<Text> {
  is_tabular = has_separator(row)
    and (cells.any(cell => plain_name(cell) == "in")
      or columns.any(column => not column.find_in(cells, :any_unit).is_empty()))
  if is_tabular or not is_prose(cells) { cells } else { cells.map(without_the_word_in) }
}

// The other unit that each cell gives, whichever column it's in.
pub fn units_in(row: Str, cells: [Text], columns: [Column]) -> List<OtherUnit?> {
  unit_words(row, cells, columns)
    .map(cell => columns.filter_map(column => column.other_unit_in(cell)).first())
}
