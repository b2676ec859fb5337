// The drawing of one line's cross section.
import ../rules/edits { Rulings, SoundingKey, key_of }
import ../rules/omissions { Omissions, Omitted }
import ../rules/outcome { Level }
import ../rules/reduction { Profile }
import ../rules/settings { PauseSeconds }
import ../rules/units { Meters, second, to_float }
import ./axis { Axis, extent }
import ./paths { Spot, area_path, dots_path, line_path }

// Where one sounding is drawn, whether as a bed level or as something that was left out.
pub data Dot { row: Size, key: SoundingKey, spot: Spot }

pub data Section {
  along: Axis,
  height: Axis,
  ground: Text = "",
  bed: Text = "",
  raw: Text = "",
  spikes: Text = "",
  tideless: Text = "",
  by_hand: Text = "",
  kept: Text = "",
  kept_count: Int = 0,
  dots: List<Dot> = [],
}

pub fn draw_section(
  profile: Profile,
  omissions: Omissions,
  rulings: Rulings,
  longest_pause: PauseSeconds,
  shows_raw: Bool,
) -> Section {
  ends = profile.levels.map(level => to_float(level.chainage)) + [0.0, profile.line.length()]
  along = Axis.spanning(ends.min() else 0.0, ends.max() else 0.0, 8)

  var heights = profile.levels.map(level => to_float(level.bed))
  if shows_raw {
    heights.append(profile.levels.map(level => -to_float(level.sounding.depth)))
  }

  if heights.is_empty() {
    heights = (omissions.spikes + omissions.by_hand).filter_map(each => each.bed.map(to_float))
  }

  height = Axis.around(heights, 7)

  var section = Section { along, height }
  for piece in surveyed_pieces(profile.levels, longest_pause) {
    bed = piece.map(level => section.spot(level.chainage, level.bed))
    raw = piece.map(level => section.spot(level.chainage, -level.sounding.depth))
    section.ground.add(area_path(bed, extent))
    section.bed.add(line_path(bed))
    if shows_raw { section.raw.add(line_path(raw)) }
  }

  section.dots = profile.levels.map(level => Dot {
    row: level.sounding.row,
    key: key_of(level.sounding),
    spot: section.spot(level.chainage, level.bed),
  })

  section.spikes = section.add_dots(omissions.spikes)
  section.tideless = section.add_dots(omissions.tideless)
  section.by_hand = section.add_dots(omissions.by_hand)

  kept = section.dots.filter(dot => rulings.get(dot.key) is some(:kept))
  section.kept = dots_path(kept.map(dot => dot.spot))
  section.kept_count = kept.size
  section
}

// Gives the path that draws them. Those with no bed level lie along the bottom.
fn Section.add_dots(edit self, omitted: [Omitted]) -> Text {
  added = omitted.map(each => {
    var spot = @spot(each.chainage, each.bed else 0)
    if each.bed is none { spot.y = 0.98 * extent }
    Dot { row: each.sounding.row, key: key_of(each.sounding), spot }
  })

  @dots.extend(added)
  dots_path(added.map(dot => dot.spot))
}

// A wild spike is pinned to the chart's edge, so that it doesn't flatten the seabed.
pub fn Section.spot(self, chainage: Meters, height: Meters) -> Spot {
  Spot {
    x: @along.x(to_float(chainage)).clamp(0.0, extent),
    y: @height.y(to_float(height)).clamp(0.0, extent),
  }
}

// No seabed is drawn across a hole in the soundings. That's a step of over ten meters that's either
// five times the usual one, or between separate passes, as where only tie lines crossed this one.
fn surveyed_pieces(levels: [Level], longest_pause: PauseSeconds) -> List<[Level]> {
  if levels.is_empty() { return [] }
  steps = List.filled_by(levels.size - 1, i => levels[i + 1].chainage - levels[i].chainage)
  usual = steps.sorted().get(steps.size / 2) else 0
  var pieces = List<[Level]>(), start = 0
  for i, step in steps {
    pause = (levels[i + 1].sounding.time - levels[i].sounding.time).abs()
    if step > 10 and (step > usual * 5 or pause > longest_pause * second) {
      pieces.push(levels[start..i + 1])
      start = i + 1
    }
  }

  pieces.push(levels[start..])
  pieces
}
