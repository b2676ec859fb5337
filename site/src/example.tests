// The example's true seabed is known, so it checks the whole pipeline from text to bed levels.
import ./input/readers { read_lines, read_soundings, read_tide, tide_record }
import ./rules/clock_fit { OffsetRange, best_offset, try_offsets }
import ./rules/crossings { find_crossings }
import ./rules/echoes { good_soundings, screen }
import ./rules/reduction { reduce }
import ./rules/settings { Settings }
import ./rules/units { to_float }

test "the right corrections recover the true seabed, and nearly all of its soundings" {
  pasted = survey()
  log = read_soundings(pasted.soundings)
  settings = Settings { clock_offset: -23 * 60, sensor_depth: 0.6 }
  gauge = tide_record(read_tide(pasted.tide))
  reduction = reduce(
    screen(log.items, settings.spike_filter()),
    log.bad_rows,
    log.items,
    gauge,
    read_lines(pasted.lines).items,
    settings,
  )

  expect reduction.placed_count() + reduction.rejects.size == voyage().size
  expect reduction.placed_count() > voyage().size * 8 / 10
  for level in reduction.profiles.flat_map(profile => profile.levels) {
    local = origin.to(level.sounding.position)
    expect (to_float(level.bed) - true_bed(Point { east: local.east, north: local.north })).abs()
      < 0.1
  }
}

test "the crossings give away the boat's clock error, to within a minute" {
  pasted = survey()
  crossings = find_crossings(
    good_soundings(screen(read_soundings(pasted.soundings).items, Settings {}.spike_filter())),
    30,
  )
  expect crossings.size == 30

  trials = try_offsets(crossings, tide_record(read_tide(pasted.tide)), 20, OffsetRange {})
  expect best_offset(trials) is some(-1440..=-1320)
}

test "a position that the receiver lost doesn't move the best fit" {
  pasted = survey()
  var track =
    good_soundings(screen(read_soundings(pasted.soundings).items, Settings {}.spike_filter()))
  track[each(500, 1700, 2300)].position = Point { east: 0.0, north: 0.0 }
  trials =
    try_offsets(find_crossings(track, 30), tide_record(read_tide(pasted.tide)), 20, OffsetRange {})
  expect best_offset(trials) is some(-1440..=-1320)
}
