// The working for one sounding: a sketch of the boat over the bed, and the sum beside it.
import ../drawing/axis { Axis }
import ../output/wording { clock_time, signed }
import ../rules/outcome { Level }
import ../rules/settings { Settings }
import ../rules/units { Meters, to_float }

pub view Working(level: Level, settings: Settings) {
  <div class="working">
    <h3>"Row {level.sounding.row}, {to_float(level.chainage).to_fixed(1)} m along"</h3>
    <p class="hint">
      "Boat {clock_time(level.sounding.time)} → gauge {clock_time(settings.gauge_time(level.sounding.time))}"
    </p>
    <Sketch level={level} settings={settings}/>
    <dl>
      <div><dt class="key tone-faint">"Gauge zero"</dt><dd>{signed(settings.gauge_zero)}</dd></div>
      <div><dt class="key tone-sea">"Tide"</dt><dd>{signed(level.tide)}</dd></div>
      <div>
        <dt class="key tone-attention">"Sensor"</dt><dd>{signed(-settings.sensor_depth)}</dd>
      </div>
      <div>
        <dt class="key tone-seabed">"Raw depth"</dt><dd>{signed(-level.sounding.depth)}</dd>
      </div>
      <div class="total"><dt>"Bed level"</dt><dd>{signed(level.bed)}</dd></div>
    </dl>
  </div>
}

// The heights are to scale, from the reference up to the water, and from there down to the bed.
view Sketch(level: Level, settings: Settings) {
  water = settings.gauge_zero + level.tide
  scale = Axis {
    low: to_float(min(level.bed, min(settings.gauge_zero, 0))),
    high: to_float(max(water, max(settings.gauge_zero, 0))),
    ticks: [],
  }

  (reference, zero) = (y_of(0, scale), y_of(settings.gauge_zero, scale))
  (surface, sensor) = (y_of(water, scale), y_of(water - settings.sensor_depth, scale))
  bed = y_of(level.bed, scale)

  <svg viewBox="0 0 110 180" aria-hidden="true">
    <path class="sea" d="M0,{surface}H110V180H0Z"/>
    <path class="sand" d="M0,{bed}H110V180H0Z"/>
    <path class="beam" d="M78,{sensor}L66,{bed}h24Z"/>
    <path class="reference" d="M0,{reference}H110"/>
    <text x="24" y={reference - 4.0}>"reference"</text>
    <path class="boat" d="M54,{surface}m0,-7h12l2,-10h15l5,10h19l-9,9h-42Z"/>
    <path class="step tone-faint" d="M10,{reference}V{zero}"/>
    <path class="step tone-sea" d="M18,{zero}V{surface}"/>
    <path class="step tone-attention" d="M78,{surface}V{sensor}"/>
    <path class="step tone-seabed" d="M78,{sensor}V{bed}"/>
  </svg>
}

fn y_of(height: Meters, scale: Axis) -> F64 { 164.0 - 142.0 * scale.share(to_float(height)) }
