// The tide record, its gaps, and when the boat was out.
import ../drawing/paths { dots_path }
import ../drawing/picking { Gesture }
import ../drawing/tide_curve { Period, draw_tide, period_to_show }
import ../output/wording { date, duration, full_time, short_time }
import ../rules/edits { Action }
import ../rules/tide { Reading }
import ../rules/units { second }
import ../survey
import ./chart { Chart }
import ./pick_bar { PickBar }

fn record_period() -> Period? {
  Period {
    from: (try survey.gauge.readings.first()).time,
    to: (try survey.gauge.readings.last()).time,
  }
}

// The struck readings are drawn too, even if they're beyond the ends of what remains.
fn drawn_period() -> Period? {
  var times = survey.struck_in_text.map(reading => Int(reading.time))
  if record_period() is some(record) { times.extend([record.from, record.to]) }
  Period { from: try times.min(), to: try times.max() }
}

fn survey_period() -> Period? {
  Period {
    from: survey.settings.gauge_time((try survey.log.items.first()).time),
    to: survey.settings.gauge_time((try survey.log.items.last()).time),
  }
}

pub view TidePanel() {
  <section class="panel tide">
    <header>
      <h2>"Tide"</h2>
      <div class="legend">
        <span class="key stroke tone-faint">"Gauge, m"</span>
        <span class="key tone-sea">"Soundings corrected"</span>
        <span class="key tone-tideless">"No tide"</span>
        if not survey.struck_in_text.is_empty() {
          <span class="key square tone-by-hand">"Struck out"</span>
        }
      </div>
    </header>
    if drawn_period() is some(drawn) {
      <TideChart drawn={drawn}/>
    } else {
      <p class="empty">"Paste gauge readings under Data. Nothing is corrected without them."</p>
    }
  </section>
}

view TideChart(drawn: Period) {
  live shown = period_to_show(drawn, survey_period())
  live curve =
    draw_tide(survey.gauge, survey.struck_in_text, @shown, survey.reduction, survey.settings)

  var picked_readings = Set<Reading>()
  live picked = @curve.dots.filter(dot => @picked_readings.has(dot.0))

  fn pick(gesture: Gesture) {
    @picked_readings = Set.of(gesture.pick(@curve.dots, dot => dot.1).map(dot => dot.0))
  }

  fn strike_out_picked(note: Str) {
    survey.add_edit(:strike_out(@picked.map(dot => dot.0)), note)
    @picked_readings.clear()
  }

  <Chart
    label="Tide over time"
    class="clipped"
    across={@curve.time}
    up={@curve.height}
    is_pickable
    on.pick={pick(value)}
  >
    <path class="gaps" d={@curve.gaps}/>
    <path class="picked" d={dots_path(@picked.map(dot => dot.1))}/>
    <path class="water" d={@curve.water}/>
    <path class="corrected" d={@curve.corrected}/>
    <path class="tideless" d={@curve.tideless}/>
    <path class="struck" d={@curve.struck}/>
  </Chart>
  if not @picked.is_empty() {
    <PickBar
      rows={rows_of(Set.of(@picked.map(dot => dot.0)))}
      actions={[Action.strike_out]}
      on.choose={strike_out_picked(value.1)}
      on.dismiss={@picked_readings.clear()}
    />
  }
  if record_period() is none {
    <p class="alert warning">"No reading is left to give a tide."</p>
  } else if record_period() is some(record)
      and survey_period() is some(afloat)
      and not afloat.overlaps(record) {
    <p class="alert warning">
      "The record misses the survey. It starts at {full_time(record.from)}, and the soundings at {full_time(afloat.from)}."
    </p>
  } else {
    <p class="hint"><span>{describe_gaps(@shown)}</span>" Click a reading to strike it out."</p>
  }
}

fn rows_of(readings: Set<Reading>) -> List<Size> {
  survey.gauge_rows.filter(each => readings.has(each.reading)).map(each => each.row)
}

fn describe_gaps(shown: Period) -> Text {
  limit = survey.settings.longest_gap
  gaps = survey.gauge.long_gaps(limit)
    .filter(gap => shown.overlaps(Period { from: gap.from, to: gap.to }))
  match gaps {
    [] => "No gap here is longer than {limit} min."
    [gap] => "The gauge was silent for {duration((gap.to - gap.from) / second)} from {short_time(gap.from)} on {date(gap.from)}."
    else => "{gaps.size} gaps here are over {limit} min, which is set under Limits."
  }
}
