// How well the readings agree where the boat crossed its own path.
import ../drawing/axis { Axis, extent, round_step }
import ../drawing/paths { Spot, dots_path, line_path }
import ../output/wording { brief }
import ../rules/agreement { Standing }
import ../rules/units { to_float }
import ../survey
import ./chart { Chart }

// This sits above the controls, so that it's in sight while they're moved.
pub view AgreementScore() {
  <div class="score" role="status">
    <h2>"Mismatch at crossings"</h2>
    if survey.agreement is some(found) {
      <p class="figure" class.agrees={found.agreeing == found.compared}>
        <strong>"{found.typical} m"</strong>
        " RMS"
      </p>
      <p class="hint">
        "{found.agreeing} of {found.compared} agree within {brief(survey.settings.tolerance)} m. Worst: {found.worst} m."
      </p>
    } else {
      <p class="hint">{why_nothing_is_compared()}</p>
    }
  </div>
}

fn why_nothing_is_compared() -> Str {
  if survey.log.items.is_empty() { return "There are no soundings yet." }
  if survey.crossings.is_empty() { return "The boat never crossed its own path." }
  "No crossing has a known tide for both passes."
}

pub view CrossingsPanel() {
  fn count(standing: Standing) -> Int {
    survey.checks.count(check => check.standing(survey.settings.tolerance) == standing)
  }

  <section class="panel differences">
    <header>
      <h2>"Crossings"</h2>
      <div class="legend">
        <span class="key tone-agrees">"{count(:agrees)} within tolerance"</span>
        <span class="key tone-attention">"{count(:disagrees)} outside"</span>
        <span class="key tone-faint">"{count(:no_tide)} without tide"</span>
      </div>
    </header>
    if survey.agreement is some(found) {
      <Differences worst={to_float(found.worst)}/>
      <p class="hint">"Second pass minus first, in meters, at each crossing in turn."</p>
    } else {
      <p class="empty">"There's nothing to compare."</p>
    }
  </section>
}

view Differences(worst: F64) {
  live tolerance = to_float(survey.settings.tolerance)
  live reach = round_step(max(worst, 2.0 * @tolerance))
  live up = Axis.spanning(-@reach, @reach, 4)
  live across = Axis.spanning(0.5, F64(survey.checks.size) + 0.5, min(survey.checks.size, 8))

  fn spots(standing: Standing) -> List<Spot> {
    survey.checks
      .filter(check => check.standing(survey.settings.tolerance) == standing)
      .filter_map(check => some(Spot {
        x: @across.x(F64(check.number)),
        y: @up.y(to_float(try check.difference())),
      }))
  }

  <Chart label="Difference at each crossing" across={@across} up={@up}>
    <path class="band" d="M0,{@up.y(@tolerance)}H{extent}V{@up.y(-@tolerance)}H0Z"/>
    for standing in [Standing.agrees, :disagrees] {
      tips = spots(standing)
      <g class="standing-{standing.name}">
        <path d={tips.map(tip => line_path([Spot { x: tip.x, y: @up.y(0.0) }, tip])).join("")}/>
        <path class="tips" d={dots_path(tips)}/>
      </g>
    }
  </Chart>
}
