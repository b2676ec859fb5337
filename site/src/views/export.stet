// The bed levels, the corrections that led to them, and their downloads.
import browser
import icons { Icon }
import extra/data_table { DataTable, column }
import ../input/pasted { Source }
import ../output/level_rows { LevelRow, level_rows }
import ../output/reject_rows { reject_rows }
import ../output/report {
  corrections_made, csv_file, feet_caution, missing_caution, short_run_caution,
}
import ../survey

pub view ExportScreen() {
  live corrections = corrections_made(
    survey.settings, survey.reduction, survey.agreement, survey.unchecked, survey.coverage,
  )
  live rows = level_rows(survey.reduction, survey.settings)

  fn download_levels() {
    Files.download(File([csv_file(@corrections, @rows)], "bed-levels.csv"))
  }

  fn download_rejects() {
    Files.download(File([csv_file(@corrections, reject_rows(survey.reduction))], "rejects.csv"))
  }

  <section class="panel">
    <header>
      <h2>"Bed levels against {survey.settings.reference_name()}"</h2>
      <div class="row">
        <button disabled={survey.reduction.rejects.is_empty()} on.click={download_rejects()}>
          "Download rejects"
        </button>
        <button class="primary" disabled={@rows.is_empty()} on.click={download_levels()}>
          <Icon name={icons.download}/>"Download bed levels"
        </button>
      </div>
    </header>
    <dl class="corrections">
      for i, entry in @corrections key i { <div><dt>{entry.label}</dt><dd>{entry.text}</dd></div> }
    </dl>
    if not cautions().is_empty() { <p class="alert warning">{cautions().join(" ")}</p> }
  </section>
  <LevelTable rows={@rows}/>
}

// These are the things that she'd be sorry to have overlooked.
fn cautions() -> List<Text> {
  var found = List<Text>()
  for (source, feet_row) in [
    (Source.soundings, survey.log.feet_row),
    (Source.tide, survey.tide_sheet.feet_row),
    (Source.lines, survey.plan.feet_row),
  ] {
    if feet_row is some(row) { found.push(feet_caution(source, row)) }
  }

  for index, covered in survey.coverage {
    if covered.missing > 0 { found.push("Edit {index + 1}: {missing_caution(covered)}") }
  }

  if survey.reduction.placed_count() == 0 { return found }
  if survey.unchecked > 0 { found.push("{short_run_caution(survey.unchecked)}.") }
  if survey.settings.sensor_depth == 0 { found.push("The sensor depth is still 0.") }
  if not survey.settings.removes_spikes { found.push("Spikes aren't being removed.") }
  match survey.agreement {
    none => found.push("No crossing has checked these levels.")
    some(checked) if checked.agreeing < checked.compared => found.push("Not all crossings agree.")
    some(_) => {}
  }

  found
}

view LevelTable(rows: List<LevelRow>) {
  live columns = [
    column("line", "Line", filter: true),
    column("chainage_m", "Along, m"),
    column("bed_level_m", "Bed level, m", cell_class: "answer"),
    column("gauge_zero_m", "Gauge zero"),
    column("tide_m", "Tide"),
    column("sensor_depth_m", "Sensor"),
    column("raw_depth_m", "Raw depth"),
    column("gauge_time", "Gauge time"),
    column("source_row", "Row"),
  ]

  live table = data_table.table(rows, row => "{row.source_row}", @columns)

  <section class="panel">
    <DataTable table={@table} label="Bed levels" empty="No sounding has been placed on a line."/>
  </section>
}
