// The exported files. Each begins with every correction that was made, so that it stands by itself.
import csv
import ../input/pasted { Source }
import ../rules/agreement { Agreement }
import ../rules/coverage { Coverage }
import ../rules/lines { widest_angle }
import ../rules/reduction { Reduction }
import ../rules/settings { Settings }
import ./wording { brief, row_ranges }

pub data Entry { label: Text, text: Text }

pub fn corrections_made(
  settings: Settings,
  reduction: Reduction,
  agreement: Agreement?,
  unchecked: Int,
  edits: [Coverage],
) -> List<Entry> {
  var entries: List<Entry> = [
    Entry { label: "Bed level", text: "gauge zero + tide - sensor depth - raw depth" },
    Entry { label: "Reference", text: "meters above {settings.reference_name()}" },
    Entry { label: "Gauge zero", text: "{brief(settings.gauge_zero)} m above the reference" },
    Entry { label: "Clock offset", text: "{settings.clock_offset} s added to the boat's times" },
    Entry { label: "Tide", text: "linear between readings up to {settings.longest_gap} min apart" },
    Entry { label: "Sensor depth", text: "{brief(settings.sensor_depth)} m below the waterline" },
    Entry { label: "Spikes", text: spike_rule(settings) },
    Entry { label: "Track", text: "broken at pauses of over {settings.longest_pause} s" },
    Entry { label: "Lines", text: line_rule(settings) },
    Entry { label: "Crossings", text: crossing_result(agreement, settings) },
    Entry {
      label: "Soundings",
      text: "{reduction.placed_count()} on a line and {reduction.rejects.size} rejected",
    },
  ]

  if unchecked > 0 {
    entries.push(Entry { label: "Unchecked", text: short_run_caution(unchecked) })
  }

  for covered in edits {
    if covered.rows.is_empty() { continue }
    entries.push(Entry { label: "Edit", text: describe_edit(covered) })
  }

  entries
}

// Gives "kept soundings 5-6 (Outfall pipe)".
fn describe_edit(covered: Coverage) -> Text {
  remark = if covered.note.is_empty() { "" } else { " ({covered.note})" }
  "{covered.action.done.lower_ascii()} {covered.action.noun}s {row_ranges(covered.rows)}{remark}"
}

pub fn missing_caution(covered: Coverage) -> Text {
  verb = if covered.missing == 1 { "is" } else { "are" }
  "{covered.missing.with_commas()} of its {covered.action.noun}s {verb} missing from the text."
}

pub fn feet_caution(source: Source, row: Int) -> Text {
  "Row {row} of the {source.title.lower_ascii()} mentions feet or fathoms, so that text may not be in meters."
}

// The count has no commas, which would put its row of the file in quotes.
pub fn short_run_caution(count: Int) -> Text {
  subject = if count == 1 { "1 sounding was in a run" } else { "{count} soundings were in runs" }
  "{subject} too short to check for spikes"
}

expect short_run_caution(1) == "1 sounding was in a run too short to check for spikes"
expect short_run_caution(1200).starts_with("1200 soundings were ")

fn spike_rule(settings: Settings) -> Text {
  if not settings.removes_spikes { return "not removed" }
  "rejected if over {brief(settings.spike_limit)} m from a running median of {2 * settings.spike_neighbors + 1}"
}

fn line_rule(settings: Settings) -> Text {
  reach = brief(settings.corridor)
  if not settings.follows_heading { return "each sounding goes to the nearest within {reach} m" }
  "by the boat's heading (within {widest_angle} degrees and {reach} m)"
}

fn crossing_result(agreement: Agreement?, settings: Settings) -> Text {
  found = agreement else return "none could be compared"
  "{found.agreeing} of {found.compared} agree within {brief(settings.tolerance)} m (RMS {found.typical} m)"
}

// Cells are written plainly, so that CAD and GIS programs can read the times and numbers. Excel
// needs the byte order mark to read the file as UTF-8.
pub fn csv_file<T: csv.Csv>(corrections: [Entry], rows: [T]) -> Text {
  claim csv.Writer.write_record.calls.size == rows.size

  var writer = csv.Writer.for_programs(',')
  for entry in corrections { writer.write_row(["# {entry.label}: {entry.text}"]) }
  writer.write_header<T>()
  for row in rows {
    writer.write_record(row) catch _ { panic("every field fits in a cell") }
  }

  "\u{feff}{writer.take_text()}"
}
