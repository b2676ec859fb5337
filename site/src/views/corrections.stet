// The controls for every setting. A slider acts as it moves, and a typed value when it's entered.
import ../output/wording { clock_error }
import ../rules/lines { widest_angle }
import ../survey { adjust }
import ./clock { ClockSlider }

pub view Corrections() {
  <ClockOffset/>
  <SensorDepth/>
  <SpikeRemoval/>
  <ReferenceHeight/>
  <Limits/>
}

// The notice for a bad entry quotes all of the label's text, so the style sheet draws the unit.
view Field(label: Str, unit: Str, children: view()) {
  <label class="field">
    <span>{label}</span>
    <span class="input">
      children()<span class="unit" aria-hidden="true" data-unit={unit}></span>
    </span>
  </label>
}

view ClockOffset() {
  live offset = survey.settings.clock_offset

  <section>
    <Field label="Clock offset" unit="s">
      <input value={@offset} on.change={adjust(it => it.clock_offset = value)}/>
    </Field>
    <ClockSlider/>
    <p class="hint">{clock_error(@offset)}</p>
  </section>
}

view SensorDepth() {
  live depth = survey.settings.sensor_depth

  <section>
    <Field label="Sensor depth" unit="m">
      <input inputmode="decimal" value={@depth} on.change={adjust(it => it.sensor_depth = value)}/>
    </Field>
    <input
      type="range"
      aria-label="Sensor depth slider"
      min="0"
      max="3"
      step="0.01"
      value={@depth}
      on.input={adjust(it => it.sensor_depth = value)}
    />
    <p class="hint">
      "Below the waterline. It lowers every bed level alike, so crossings can't reveal it."
    </p>
  </section>
}

view SpikeRemoval() {
  live limit = survey.settings.spike_limit
  live is_on = survey.settings.removes_spikes

  <section>
    <label class="field">
      <span>"Remove spikes"</span>
      <input
        type="checkbox"
        role="switch"
        checked={@is_on}
        on.change={adjust(it => it.removes_spikes = checked)}
      />
    </label>
    <Field label="Spike limit" unit="m">
      <input
        inputmode="decimal"
        disabled={not @is_on}
        value={@limit}
        on.change={adjust(it => it.spike_limit = value)}
      />
    </Field>
    <input
      type="range"
      aria-label="Spike limit slider"
      min="0.01"
      max="3"
      step="0.01"
      disabled={not @is_on}
      value={@limit}
      on.input={adjust(it => it.spike_limit = value)}
    />
    <Field label="Neighbors each side" unit="">
      <input
        inputmode="numeric"
        disabled={not @is_on}
        value={survey.settings.spike_neighbors}
        on.change={adjust(it => it.spike_neighbors = value)}
      />
    </Field>
    <p class="hint">"A spike is further than the limit from the median depth around it."</p>
  </section>
}

view ReferenceHeight() {
  <details>
    <summary>"Reference height"</summary>
    <div class="fields">
      <label class="field">
        <span>"Name"</span>
        <input
          class="name"
          value={survey.settings.reference}
          on.input={adjust(it => it.reference = copy value)}
        />
      </label>
      <Field label="Gauge zero above it" unit="m">
        <input value={survey.settings.gauge_zero} on.change={adjust(it => it.gauge_zero = value)}/>
      </Field>
      <p class="hint">"Leave this at 0 if the gauge already reads from your reference."</p>
    </div>
  </details>
}

view Limits() {
  <details>
    <summary>"Limits"</summary>
    <div class="fields">
      <Field label="Longest tide gap" unit="min">
        <input
          inputmode="numeric"
          value={survey.settings.longest_gap}
          on.change={adjust(it => it.longest_gap = value)}
        />
      </Field>
      <p class="hint">"A sounding between gauge readings that are further apart is rejected."</p>
      <Field label="Furthest off line" unit="m">
        <input
          inputmode="decimal"
          value={survey.settings.corridor}
          on.change={adjust(it => it.corridor = value)}
        />
      </Field>
      <label class="field">
        <span>"Follow the boat's heading"</span>
        <input
          type="checkbox"
          role="switch"
          checked={survey.settings.follows_heading}
          on.change={adjust(it => it.follows_heading = checked)}
        />
      </label>
      <p class="hint">
        "A line then only takes soundings from a boat that was heading along it, to within {widest_angle} degrees."
      </p>
      <Field label="Crossing tolerance" unit="m">
        <input
          inputmode="decimal"
          value={survey.settings.tolerance}
          on.change={adjust(it => it.tolerance = value)}
        />
      </Field>
      <Field label="Longest pause" unit="s">
        <input
          inputmode="numeric"
          value={survey.settings.longest_pause}
          on.change={adjust(it => it.longest_pause = value)}
        />
      </Field>
      <p class="hint">
        "Soundings that are further apart aren't joined into a path, or compared for spikes."
      </p>
    </div>
  </details>
}
