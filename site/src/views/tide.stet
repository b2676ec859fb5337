// The tide record, its gaps, and when the boat was out.
import ../drawing/tide_curve { Period, draw_tide, period_to_show }
import ../output/wording { date, duration, full_time, short_time }
import ../rules/units { second }
import ../survey
import ./chart { Chart }

fn record_period() -> Period? {
  Period {
    from: (try survey.gauge.readings.first()).time,
    to: (try survey.gauge.readings.last()).time,
  }
}

fn survey_period() -> Period? {
  Period {
    from: survey.settings.gauge_time((try survey.log.items.first()).time),
    to: survey.settings.gauge_time((try survey.log.items.last()).time),
  }
}

pub view TidePanel() {
  <section class="panel tide">
    <header>
      <h2>"Tide"</h2>
      <div class="legend">
        <span class="key stroke tone-faint">"Gauge, m"</span>
        <span class="key tone-sea">"Soundings corrected"</span>
        <span class="key tone-tideless">"No tide"</span>
      </div>
    </header>
    if record_period() is some(record) {
      <TideChart record={record}/>
    } else {
      <p class="empty">"Paste gauge readings under Data. Nothing is corrected without them."</p>
    }
  </section>
}

view TideChart(record: Period) {
  live shown = period_to_show(record, survey_period())
  live curve = draw_tide(survey.gauge, @shown, survey.reduction, survey.settings)

  <Chart label="Tide over time" class="clipped" across={@curve.time} up={@curve.height}>
    <path class="gaps" d={@curve.gaps}/>
    <path class="water" d={@curve.water}/>
    <path class="corrected" d={@curve.corrected}/>
    <path class="tideless" d={@curve.tideless}/>
  </Chart>
  if survey_period() is some(afloat) and not afloat.overlaps(record) {
    <p class="alert warning">
      "The record misses the survey. It starts at {full_time(record.from)}, and the soundings at {full_time(afloat.from)}."
    </p>
  } else {
    <p class="hint">{describe_gaps(@shown)}</p>
  }
}

fn describe_gaps(shown: Period) -> Text {
  limit = survey.settings.longest_gap
  gaps = survey.gauge.long_gaps(limit)
    .filter(gap => shown.overlaps(Period { from: gap.from, to: gap.to }))
  match gaps {
    [] => "No gap here is longer than {limit} min."
    [gap] => "The gauge was silent for {duration((gap.to - gap.from) / second)} from {short_time(gap.from)} on {date(gap.from)}."
    else => "{gaps.size} gaps here are over {limit} min, which is set under Limits."
  }
}
