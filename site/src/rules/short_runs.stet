// The bed levels that spike removal couldn't vouch for.
import ./reduction { Reduction }
import ./settings { SpikeFilter }
import ./soundings { Sounding, runs }

// In a shorter run, a false echo at either end could be a slope.
const shortest_checked_run = 4

// How many soundings on a line were in too short a run. The runs are those that are screened, so a
// sounding with no bottom is in none, and one that's off line counts toward its run's length.
pub fn count_unchecked(track: [Sounding], reduction: Reduction, filter: SpikeFilter) -> Int {
  if not filter.is_on { return 0 }

  heard = track.filter(sounding => sounding.depth > 0)
  short = runs(heard, filter.longest_pause).filter(run => run.size < shortest_checked_run)
  rows = Set.of(short.flat_map(run => run.map(sounding => sounding.row)))
  reduction.profiles.sum(profile => profile.levels.count(level => rows.has(level.sounding.row)))
}
