// Where each wanted column is in a row, and whether the rows under a header can be trusted.
import ./cells { cells_as_written, find_date, fitted, has_separator, join_to_next, split_cells }
import ./columns { Column, Ending, count_named, unit_words, units_in }
import ./other_units { OtherUnit, is_prose, is_time_format, other_unit_in }
import ./problem { Problem }

const unit_column = Column { label: "unit", names: [["unit", "units"]] }

// A row has as many cells as the header, and `positions` says where each wanted column is among
// them. With a `refusal`, no row can be trusted. Each row gives its own unit in the cells at
// `unit_positions`. The header's cell at `date_at` was written as two.
pub type Layout {
  header: List<Text>,
  positions: List<Int?>,
  unit_positions: List<Int> = [],
  refusal: Text? = none,
  date_at: Size? = none,
}

// A row of words may be the header itself, the next row under it, or any other.
pub type Standing = header | under_header | elsewhere

// A row of words that's been fitted to a header. `positions` says which of its cells is over each
// wanted column. If it's lined up, it has just one cell for each of the header's.
type Words { row: Text, cells: List<Text>, positions: List<Int?>, is_lined_up: Bool }

// Until there's a header, the columns are in the usual order.
pub fn usual_layout(columns: [Column]) -> Layout {
  Layout {
    header: columns.map(column => column.label),
    positions: List.filled_by(columns.size, i => some(i)),
  }
}

// If there are no columns to spare, those with unknown names are taken to be in the usual order.
pub fn layout_of(row: Str, header: [Text], ending: Ending, columns: [Column]) -> Layout {
  named_at = columns.map(column => column.find_in(header, ending))
  var positions = named_at.map(places => places.first())
  if header.size == columns.size {
    for spare in 0..header.size {
      if not positions.has(some(spare)) and positions.find(none) is some(unnamed) {
        positions[unnamed] = spare
      }
    }
  }

  var layout = Layout {
    header,
    positions,
    unit_positions: unit_column.find_in(header),
    refusal: rivals_fault(header, named_at, columns),
    date_at: find_date(cells_as_written(row)),
  }

  layout.check(Words { row, cells: header, positions, is_lined_up: true }, :header, columns)
  layout
}

// A sentence for each column that was taken without being named.
pub fn Layout.assumptions(self, columns: [Column]) -> List<Text> {
  var notes = List<Text>()
  for i, column in columns {
    name = @header[@positions[i] else continue]
    if column.find_in(@header).is_empty() and not column.is_crossed_by(name) {
      notes.push("The column “{name}” is taken to be the {column.label}.")
    }
  }

  notes
}

// A row of words may give units, or be a header that wasn't recognized. What it shows to be wrong
// holds until the next header.
pub fn Layout.heed(edit self, row: Str, standing: Standing, columns: [Column]) {
  @check(@fit(row), standing, columns)
}

// Only one fault is given. Another unit comes first, then a name for the wrong axis, and last what
// was wrong already, which is a higher row's fault or the header's rival names. Of several faults
// of one kind, it's the last.
fn Layout.check(edit self, words: Words, standing: Standing, columns: [Column]) {
  @refusal =
    @unit_fault(words, standing, columns) else axis_fault(words, standing, columns) else @refusal
}

fn Layout.fit(self, row: Str) -> Words {
  if @with_date_joined(row) is some(joined) and fitted(@header, joined) is not none {
    cells = List.filled_by(@header.size, i => Text(joined.get(i) else ""))
    return Words { row, cells, positions: @positions, is_lined_up: true }
  }

  // Failing that, a cell too many is taken for a date that's in front of the time. A row of any
  // other width is over no column.
  cells = split_cells(row)
  extra = cells.size - @header.size
  positions = @positions.map(at => if 0 <= extra <= 1 { some((try at) + extra) } else { none })
  Words { row, cells, positions, is_lined_up: false }
}

// The row's cells, with a date and a time as one. It's none if the row stops short of the time.
fn Layout.with_date_joined(self, row: Str) -> List<Text>? {
  var cells = cells_as_written(row)
  if (@date_at else find_date(cells) else find_date_format(cells)) is some(at) {
    if at + 1 >= cells.size { return none }
    join_to_next(edit cells, at)
  }

  cells
}

// The rows may give a date and a time under one name, and then so may "yyyy-mm-dd,hh:mm".
fn find_date_format(cells: [Text]) -> Size? {
  at = try cells.find_where(cell => is_time_format(cell))
  if is_time_format(try cells.get(at + 1)) { at } else { none }
}

fn Layout.unit_fault(self, words: Words, standing: Standing, columns: [Column]) -> Text? {
  units = match standing {
    :header | :elsewhere => units_over_lengths(words, columns)
    :under_header => @units_in_doubt(words, columns)
  }

  "The heading says {(try units.last()).name}, but lengths have to be in meters."
}

fn units_over_lengths(words: Words, columns: [Column]) -> List<OtherUnit> {
  cells = unit_words(words.row, words.cells, columns)
  var units = List<OtherUnit>()
  for i, column in columns {
    at = words.positions[i] else continue
    if column.other_unit_in(cells[at]) is some(unit) { units.push(unit) }
  }

  units
}

// Just under a header, a unit has to be shown to be harmless, by lining up with a column that isn't
// read. A sentence only has the right number of words by chance.
fn Layout.units_in_doubt(self, words: Words, columns: [Column]) -> List<OtherUnit> {
  is_placed = words.is_lined_up and (has_separator(words.row) or not is_prose(words.cells))
  var units = List<OtherUnit>()
  for at, given in units_in(words.row, words.cells, columns) {
    is_read = @positions.has(some(at)) or @unit_positions.has(at)
    if given is some(unit) and (is_read or not is_placed) { units.push(unit) }
  }

  units
}

// A column has an unknown name for the other axis.
fn axis_fault(words: Words, standing: Standing, columns: [Column]) -> Text? {
  var faults = List<Text>()
  for i, column in columns {
    name = words.cells[words.positions[i] else continue]
    if column.is_crossed_by(name) and count_named([name], columns) == 0 {
      faults.push(
        "“{name}” can't be taken for the {column.label}. Rename that column to say what it is."
      )
    }
  }

  // Between spaces, one such name may be a word of a note, as in "Heading northwards along quay".
  could_be_chance = standing is not :header and faults.size == 1 and not has_separator(words.row)
  if could_be_chance { none } else { faults.last() }
}

// `named_at` has the cells that name each column.
fn rivals_fault(header: [Text], named_at: [List<Int>], columns: [Column]) -> Text? {
  i = try named_at.find_last_where(places => places.size > 1)
  (one, other) = (header[named_at[i][0]], header[named_at[i][1]])
  "Both “{one}” and “{other}” could be the {columns[i].label}. Rename the one that isn't."
}

// A row with a cell too many is refused, since that's what a decimal comma does to a CSV file.
pub fn Layout.pick(self, cells: [Text], columns: [Column]) -> List<Text> {
  claim if succeeds {
    result.size == columns.size and every cell in result { cells.has(cell) }
  }

  if @refusal is some(sentence) { fail Problem { sentence } }
  if cells.size < @header.size or cells[@header.size..].any(cell => not cell.is_empty()) {
    fail Problem { sentence: "Expected {@header.size} columns, but found {cells.size}." }
  }

  for position in @unit_positions {
    unit = other_unit_in(cells[position], _ => false) else continue
    fail Problem { sentence: "The row says {unit.name}, but lengths have to be in meters." }
  }

  var picked = List<Text>()
  for i, column in columns {
    position = @positions[i]
      else fail Problem { sentence: "The heading has no column called “{column.label}”." }
    picked.push(cells[position])
  }

  picked
}
