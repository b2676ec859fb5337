// The map of the planned lines, the boat's soundings and its crossings.
import extra/zoomable { Zoom, Zoomable }
import ../drawing/axis { round_step }
import ../drawing/names { Name, legible }
import ../drawing/paths { line_path }
import ../drawing/plan_view { Projection, height, width }
import ../output/wording { signed }
import ../rules/agreement { Check }
import ../rules/lines { Line }
import ../rules/units { to_float }
import ../survey

// These are the sizes that map.css gives to text.
const font_size = 11.0
const phone_font_size = 16.0

// The map fits the plan, so that one wild position can't shrink it to a dot. If nothing was placed,
// it takes in the soundings too, which shows up a plan that's on another grid.
live is_anything_placed = survey.reduction.placed_count() > 0
live line_ends = survey.plan.items.flat_map(line => [line.start, line.end])

live fit = Projection.fitting(
  if @is_anything_placed {
    @line_ends
  } else {
    @line_ends + survey.log.items.map(sounding => sounding.position)
  }
)

pub view MapPanel() {
  <section class="panel map">
    if @fit is some(projection) {
      <SurveyMap projection={projection}/>
    } else {
      <h2>"Boat's track"</h2>
      <p class="empty">"Paste soundings or lines under Data to see them from above."</p>
    }
  </section>
}

view SurveyMap(projection: Projection) {
  var zoom = Zoom.new()
  live bands = projection.bands(survey.reduction)

  // Names keep their size on the screen, so zooming in makes room for more of them.
  live scale = @zoom.scale
  live names = survey.plan.items.map(line => Name(line.name, projection.name_spot(line)))
  live named = Set.of(legible(@names, survey.chosen_line, font_size / @scale))
  live named_on_phone = Set.of(legible(@names, survey.chosen_line, phone_font_size / @scale))

  <header>
    <h2>"Boat's track"</h2>
    <div class="legend">
      "Bed level, m"
      <div class="ramp">
        for band in @bands key band.lowest {
          <span class="shaded" style.--shade={band.shade}><span>{band.lowest}</span></span>
        }
      </div>
    </div>
  </header>
  <Zoomable label="Map" class="sea" zoom={edit @zoom}>
    <svg
      viewBox="0 0 {width} {height}"
      role="img"
      aria-label="The survey from above"
      style.--zoom={@zoom.scale.sqrt()}
    >
      for index, line in survey.plan.items key line.name {
        <PlannedLine
          line={line}
          projection={projection}
          scale={@scale}
          class.chosen={index == survey.chosen_line}
          class.named={@named.has(index)}
          class.named-on-phone={@named_on_phone.has(index)}
        />
      }
      <path class="dots rejected" d={projection.rejected_dots(survey.reduction)}/>
      for band in @bands key band.lowest {
        <path
          class="dots shaded"
          data-lowest={band.lowest}
          style.--shade={band.shade}
          d={band.dots}
        />
      }
      for check in survey.checks { <CrossingRing check={check} projection={projection}/> }
      <ScaleBar scale={projection.scale}/>
    </svg>
  </Zoomable>
  <p class="hint">
    "Rings grow with a crossing's mismatch. Gray soundings were rejected. Click a line for its profile."
  </p>
}

view PlannedLine(line: Line, projection: Projection, scale: F64, ...g) {
  (start, end) = (projection.spot(line.start), projection.spot(line.end))
  name = projection.name_spot(line)

  // The keyboard chooses a line by the buttons over the profile.
  <g role="presentation" class="planned" on.click={survey.choose_line(line.name)} ...>
    <path class="halo" d={line_path([start, end])}/>
    <path class="course" d={line_path([start, end])}/>
    <text transform="translate({name.x} {name.y}) scale({1.0 / scale})">{line.name}</text>
  </g>
}

view CrossingRing(check: Check, projection: Projection) {
  center = projection.spot(check.crossing.position)
  tolerance = survey.settings.tolerance
  excess = to_float(check.difference() else 0).abs() / to_float(tolerance)
  outcome = check.difference().map(difference => "{signed(difference)} m") else "no tide"

  <circle
    class="ring ring-{check.standing(tolerance).name}"
    cx={center.x}
    cy={center.y}
    r={min(4.5 + 2.5 * excess, 18.0)}
  >
    <title>"Crossing {check.number}: {outcome}"</title>
  </circle>
}

view ScaleBar(scale: F64) {
  meters = round_step(40.0 / scale)

  <g class="scale">
    <path d="M12,9v5h{meters * scale}v-5"/>
    <text x={18.0 + meters * scale} y="12">"{meters.round_to(3)} m"</text>
    <text x="12" y="34">"N ↑"</text>
  </g>
}
