// The page's state. Only the pasted text, the settings and the edits are stored. All else is worked
// out afresh from them, so moving a slider twice can't correct anything twice.
import storage
import ./input/pasted { Pasted, Source }
import ./input/readers { read_gauge_rows, read_lines, read_soundings, read_tide, tide_record }
import ./rules/agreement { check_all, summarize }
import ./rules/coverage { coverage_of }
import ./rules/crossings { find_crossings }
import ./rules/echoes { good_soundings, screen }
import ./rules/edits { Change, Edit, note_from, overrule, rulings_of, struck_readings }
import ./rules/omissions { omitted_from }
import ./rules/reduction { Profile, reduce }
import ./rules/settings { Settings }
import ./rules/short_runs { count_unchecked }
import ./saved_edits
import ./saved_texts

live saved_settings = storage.slot("settings", Settings {}, shows_notice: false)

pub live pasted = saved_texts.texts
pub live settings = @saved_settings.value
pub live is_example = @pasted == saved_texts.example_texts
pub live is_unsaved = saved_texts.has_unsaved or @saved_settings.has_failed

pub live edits = saved_edits.all
pub live rulings = rulings_of(@edits)
live struck = struck_readings(@edits)

pub live log = read_soundings(@pasted.soundings)
pub live tide_sheet = read_tide(@pasted.tide, @struck)
pub live gauge_rows = read_gauge_rows(@pasted.tide)

pub live struck_in_text = if @struck.is_empty() {
  []
} else {
  @gauge_rows.map(each => each.reading).filter(reading => @struck.has(reading))
}

pub live plan = read_lines(@pasted.lines)
pub live gauge = tide_record(@tide_sheet)

pub live coverage = if @edits.is_empty() {
  []
} else {
  coverage_of(@edits, @log.items, @gauge_rows)
}

// The echoes and the crossings read only this, so they aren't found again when a correction moves.
live spike_filter = @settings.spike_filter()
live screened = screen(@log.items, @spike_filter)
live echoes = overrule(@screened, @rulings)
pub live reduction = reduce(@echoes, @log.bad_rows, @log.items, @gauge, @plan.items, @settings)
pub live unchecked = count_unchecked(@log.items, @reduction, @spike_filter)

pub live crossings = find_crossings(good_soundings(@echoes), @spike_filter.longest_pause)
pub live checks = check_all(@crossings, @gauge, @settings)
pub live agreement = summarize(@checks, @settings.tolerance)

// The choice is kept by name, so that it stays with its line when the plan is edited.
var chosen_name = ""

pub live chosen_line = @plan.items.find_where(line => line.name == @chosen_name) else 0
pub live chosen_profile: Profile? = @reduction.profiles.get(@chosen_line)

pub live omissions =
  omitted_from(@chosen_line, @reduction.rejects, @log.items, @gauge, @plan.items, @settings)

pub fn choose_line(name: Str) { @chosen_name = name }

pub fn adjust(change: pure fn(edit Settings)) { @saved_settings.change(change) }

pub fn paste(source: Source, text: Str) {
  saved_texts.set(source, text)
  saved_edits.save_if_room()
}

pub fn add_edit(change: Change, note: Str) {
  saved_edits.set(@edits + [Edit { change, note: note_from(note) }])
}

pub fn remove_edit(index: Int) { saved_edits.set(@edits[..index] + @edits[index + 1..]) }

// The settings and the edits go too, so that one survey's are never carried into the next.
pub fn start_over(texts: Pasted) {
  if not @edits.is_empty() or saved_edits.are_lost { saved_edits.set([]) }
  saved_texts.set_all(texts)
  @saved_settings.set(Settings {})
}
