// The drawing of one line's cross section.
import ../rules/omissions { Omissions }
import ../rules/outcome { Level }
import ../rules/reduction { Profile }
import ../rules/settings { PauseSeconds }
import ../rules/units { Meters, second, to_float }
import ./axis { Axis, extent }
import ./paths { Spot, area_path, dots_path, line_path }

pub data Section {
  along: Axis,
  height: Axis,
  ground: Text = "",
  bed: Text = "",
  raw: Text = "",
  spikes: Text = "",
  tideless: Text = "",
}

pub fn draw_section(
  profile: Profile,
  omissions: Omissions,
  longest_pause: PauseSeconds,
  shows_raw: Bool,
) -> Section {
  ends = profile.levels.map(level => to_float(level.chainage)) + [0.0, profile.line.length()]
  along = Axis.spanning(ends.min() else 0.0, ends.max() else 0.0, 8)

  var heights = profile.levels.map(level => to_float(level.bed))
  if shows_raw {
    heights.append(profile.levels.map(level => -to_float(level.sounding.depth)))
  }

  height = Axis.around(heights, 7)

  var section = Section { along, height }
  for piece in surveyed_pieces(profile.levels, longest_pause) {
    bed = piece.map(level => section.spot(level.chainage, level.bed))
    raw = piece.map(level => section.spot(level.chainage, -level.sounding.depth))
    section.ground.add(area_path(bed, extent))
    section.bed.add(line_path(bed))
    if shows_raw { section.raw.add(line_path(raw)) }
  }

  section.spikes = dots_path(omissions.spikes.map(level => section.spot(level.chainage, level.bed)))
  section.tideless = dots_path(omissions.tideless.map(at => Spot {
    x: along.x(at).clamp(0.0, extent),
    y: 0.98 * extent,
  }))

  section
}

// A wild spike is pinned to the chart's edge, so that it doesn't flatten the seabed.
pub fn Section.spot(self, chainage: Meters, height: Meters) -> Spot {
  Spot {
    x: @along.x(to_float(chainage)).clamp(0.0, extent),
    y: @height.y(to_float(height)).clamp(0.0, extent),
  }
}

// No seabed is drawn across a hole in the soundings. That's a step of over ten meters that's either
// five times the usual one, or between separate passes, as where only tie lines crossed this one.
fn surveyed_pieces(levels: [Level], longest_pause: PauseSeconds) -> List<[Level]> {
  if levels.is_empty() { return [] }
  steps = List.filled_by(levels.size - 1, i => levels[i + 1].chainage - levels[i].chainage)
  usual = steps.sorted().get(steps.size / 2) else 0
  var pieces = List<[Level]>(), start = 0
  for i, step in steps {
    pause = (levels[i + 1].sounding.time - levels[i].sounding.time).abs()
    if step > 10 and (step > usual * 5 or pause > longest_pause * second) {
      pieces.push(levels[start..i + 1])
      start = i + 1
    }
  }

  pieces.push(levels[start..])
  pieces
}
