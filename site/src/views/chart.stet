// The frame that all the charts share. The labels are HTML, so they keep their size and shape
// however the drawing is stretched.
import ../drawing/axis { Axis, extent }

// `on.point` gets the value along `across` that's under the pointer.
pub view Chart(label: Str, across: Axis, up: Axis, children: view(), on.point: F64, ...div) {
  fn point(event: PointerEvent) {
    if event.width > 0.0 { on.point(across.value_at(event.x / event.width)) }
  }

  <div class="chart" ...>
    <div class="up" aria-hidden="true">
      for tick in up.ticks key tick.label {
        <span style.bottom="{up.share(tick.value) * 100.0}%">{tick.label}</span>
      }
    </div>
    <svg
      viewBox="0 0 {extent} {extent}"
      preserveAspectRatio="none"
      role="img"
      aria-label={label}
      on.pointerdown={point(event)}
      on.pointermove={point(event)}
    >
      for tick in up.ticks key tick.label {
        <path class="rule" d="M0,{up.y(tick.value)}H{extent}"/>
      }
      children()
    </svg>
    <div class="across" aria-hidden="true">
      for i, tick in across.ticks key i {
        <span style.left="{across.share(tick.value) * 100.0}%">{tick.label}</span>
      }
    </div>
  </div>
}
