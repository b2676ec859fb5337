// The frame that all the charts share. The labels are HTML, so they keep their size and shape
// however the drawing is stretched.
import ../drawing/axis { Axis, extent }
import ../drawing/paths { Spot }
import ../drawing/picking { Gesture }

// `on.point` gets the value along `across` that's under the pointer. If the chart `is_pickable`,
// `on.pick` gets each click, and a drag as it goes.
pub view Chart(
  label: Str,
  across: Axis,
  up: Axis,
  children: view(),
  is_pickable: Bool = false,
  on.point: F64,
  on.pick: Gesture,
  ...div,
) {
  var held: Gesture? = none

  fn point(event: PointerEvent) {
    if event.width > 0.0 { on.point(across.value_at(event.x / event.width)) }
    if edit @held is some(gesture) { gesture.move_to(event.x) }
    if @held is some(gesture) and gesture.is_drag { on.pick(gesture) }
  }

  fn press(event: PointerEvent) {
    @held = none
    point(event)
    if is_pickable and event.button == 0 and event.width > 0.0 {
      start = Spot { x: event.x, y: event.y }
      @held = Gesture { width: event.width, height: event.height, start, end_x: event.x }
    }
  }

  <div class="chart" ...>
    <div class="up" aria-hidden="true">
      for tick in up.ticks key tick.label {
        <span style.bottom="{up.share(tick.value) * 100.0}%">{tick.label}</span>
      }
    </div>
    <svg
      viewBox="0 0 {extent} {extent}"
      preserveAspectRatio="none"
      role="img"
      aria-label={label}
      on.pointerdown={press(event)}
      on.pointermove={point(event)}
      on.pointerup={if @held.take() is some(gesture) { on.pick(gesture) }}
      on.pointercancel={@held = none}
    >
      for tick in up.ticks key tick.label {
        <path class="rule" d="M0,{up.y(tick.value)}H{extent}"/>
      }
      children()
      if @held is some(gesture) and gesture.is_drag {
        (left, right) = gesture.stretch()
        <path class="stretch" d="M{left},0H{right}V{extent}H{left}Z"/>
      }
    </svg>
    <div class="across" aria-hidden="true">
      for i, tick in across.ticks key i {
        <span style.left="{across.share(tick.value) * 100.0}%">{tick.label}</span>
      }
    </div>
  </div>
}
