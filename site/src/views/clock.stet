// The clock offset's slider, under a curve of the mismatch that each of its positions would give.
import icons { Icon }
import ../drawing/axis { Axis, extent }
import ../drawing/paths { Spot, area_path, line_path }
import ../rules/clock_fit { OffsetRange, Trial, best_offset, trial_step, try_offsets }
import ../rules/settings { ClockOffset }
import ../rules/units { to_float }
import ../survey

var last_range = OffsetRange {}

live offset = survey.settings.clock_offset
live range = @last_range.holding(@offset)

// With a live value for just this setting, a change to another doesn't run the trials again.
live longest_gap = survey.settings.longest_gap
live trials = try_offsets(survey.crossings, survey.gauge, @longest_gap, @range)
live best = best_offset(@trials)

fn slide_to(chosen: ClockOffset) {
  @last_range = @range
  survey.adjust(it => it.clock_offset = chosen)
}

pub view ClockSlider() {
  <MismatchCurve/>
  <input
    type="range"
    aria-label="Clock offset slider"
    key={@range.low}
    min={@range.low}
    max={@range.high}
    step={trial_step}
    value={@offset}
    on.input={slide_to(value)}
  />
  if @best is some(best) {
    <button class="small" class.primary={best != @offset} on.click={slide_to(best)}>
      <Icon name={icons.crosshair}/>
      if best == @offset { "At the best fit" } else { "Use the best fit, {best} s" }
    </button>
    <p class="hint">
      "Only this slider's offsets were tried. A clock that's further out can still get a false fit."
    </p>
  } else if not survey.crossings.is_empty() {
    <p class="hint">"The crossings don't single out an offset in this slider's range."</p>
  }
}

view MismatchCurve() {
  live across = Axis { low: F64(@range.low), high: F64(@range.high), ticks: [] }
  live worst = @trials.filter_map(trial => trial.mismatch).max()
  live up = Axis { low: 0.0, high: max(to_float(@worst else 0), 0.1), ticks: [] }
  live pieces = @trials
    .split_where(trial => trial.mismatch is none)
    .map(piece => piece.filter_map(trial => spot_of(trial, @across, @up)))

  if @worst is not none {
    <figure>
      <svg viewBox="0 0 {extent} {extent}" preserveAspectRatio="none" aria-hidden="true">
        <path class="area" d={@pieces.map(piece => area_path(piece, extent)).join("")}/>
        <path class="curve" d={@pieces.map(piece => line_path(piece)).join("")}/>
        <path class="chosen-offset" d="M{@across.x(F64(@offset))},0V{extent}"/>
      </svg>
      <figcaption class="hint">"Mismatch at each offset"</figcaption>
    </figure>
  }
}

fn spot_of(trial: Trial, across: Axis, up: Axis) -> Spot? {
  Spot { x: across.x(F64(trial.offset)), y: up.y(to_float(try trial.mismatch)) }
}
