// What becomes of each row of a log, going by the rows of the two files.
import ./end_to_end { exported }
import ./input/pasted { Pasted }
import ./output/level_rows { LevelRow }
import ./output/reject_rows { RejectRow }
import ./rules/edits { Edit }
import ./rules/settings { Settings }

// How much a test wants to be told of each row.
pub type Told = in_full | in_brief | level_only | line_only

table placed(level: LevelRow, told: Told) -> Text {
  _ | :in_full or :in_brief => "{level.source_row}: {level.bed_level_m} at {level.chainage_m}"
  _ | :level_only           => "{level.bed_level_m}"
  _ | :line_only            => "{level.line}"
}

table rejected(reject: RejectRow, told: Told) -> Text {
  _ | :in_full    => "{reject.row}: {reject.reason}. {reject.detail}"
  _ | :in_brief   => "{reject.row}: {reject.reason}"
  _ | :level_only => "{reject.reason}"
  _ | :line_only  => "-"
}

// They're in the order of the rows.
pub fn fates_of(
  pasted: Pasted,
  told: Told = :in_full,
  settings: Settings = Settings {},
  edits: [Edit] = [],
) -> List<Text> {
  files = exported(pasted, settings, edits)
  fates = files.levels.map(level => (level.source_row, placed(level, told)))
    + files.rejects.map(reject => (reject.row, rejected(reject, told)))
  fates.sorted().map(fate => fate.1)
}
