// Every crossing in figures, for tracking down one that won't agree.
import fields
import extra/data_table { DataTable, FilterOption, column }
import ../output/wording { clock_time, signed }
import ../rules/agreement { Check, Standing }
import ../rules/units { Meters, second }
import ../survey

data CrossingRow {
  number: Int,
  easting: Text,
  northing: Text,
  first_time: Text,
  first_bed: Meters?,
  second_time: Text,
  second_bed: Meters?,
  difference: Meters?,
  standing: Standing,
}

CrossingRow is fields.Fields

fn row_of(check: Check, tolerance: Meters) -> CrossingRow {
  CrossingRow {
    number: check.number,
    easting: check.crossing.position.east.to_fixed(1),
    northing: check.crossing.position.north.to_fixed(1),
    first_time: clock_time(check.crossing.first.time.round_down(second)),
    first_bed: check.first_bed,
    second_time: clock_time(check.crossing.second.time.round_down(second)),
    second_bed: check.second_bed,
    difference: check.difference(),
    standing: check.standing(tolerance),
  }
}

pub view CrossingTable() {
  live rows = survey.checks.map(check => row_of(check, survey.settings.tolerance))
  live columns = [
    column("number", "No."),
    column("easting", "Easting", numeric: true),
    column("northing", "Northing", numeric: true),
    column("first_time", "First pass", numeric: true),
    column("first_bed", "First bed"),
    column("second_time", "Second pass", numeric: true),
    column("second_bed", "Second bed"),
    column("difference", "Difference"),
    column("standing", "Result", options: Standing.all.map(each => FilterOption {
      value: each.name,
      label: each.label,
    })),
  ]

  live table = data_table.table(@rows, row => "{row.number}", @columns)

  <section class="panel">
    <DataTable table={@table} label="Crossings in figures" empty="There are no crossings.">
      view cell(row, field) {
        match field {
          "difference" if row.difference is some(difference) => "{signed(difference)}"
          "standing" => <span class="key {tone_of(row.standing)}">{row.standing.label}</span>
          else => "{@table.cell_text(row, field)}"
        }
      }
    </DataTable>
    <p class="hint">
      "Times are by the boat's clock, and beds are in meters above {survey.settings.reference_name()}."
    </p>
  </section>
}

table tone_of(standing: Standing) -> Literal {
  :agrees    => "tone-agrees"
  :disagrees => "tone-attention"
  :no_tide   => "tone-faint"
}
