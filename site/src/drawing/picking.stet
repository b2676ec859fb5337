// Which of a chart's spots a click or a drag picks.
import ./axis { extent }
import ./paths { Spot }

// These are in screen pixels.
const shortest_drag = 4.0
const click_reach = 12.0
const drag_slack = 1.5

// Where a press began and how far across it has got, in pixels on a chart of this size.
pub data Gesture { width: F64, height: F64, start: Spot, end_x: F64, is_drag: Bool = false }

pub fn Gesture.move_to(edit self, x: F64) {
  @end_x = x
  if (x - @start.x).abs() >= shortest_drag { @is_drag = true }
}

// The two ends of a drag, in the chart's units.
pub fn Gesture.stretch(self) -> (F64, F64) {
  (left, right) = (min(@start.x, @end_x) - drag_slack, max(@start.x, @end_x) + drag_slack)
  (max(left / @width * extent, 0.0), min(right / @width * extent, extent))
}

// A drag picks all along its stretch. A click picks the spot that it's on, so that a spike can be
// told from the bed below it, and failing that the nearest across.
pub fn Gesture.pick<T: Copy>(self, items: [T], spot_of: fn(T) -> Spot) -> List<T> {
  if @is_drag {
    (left, right) = @stretch()
    return items.filter(item => left <= spot_of(item).x <= right)
  }

  nearest = items.min_by(item => {
    spot = spot_of(item)
    across = (spot.x / extent * @width - @start.x).abs()
    distance = across.hypot(spot.y / extent * @height - @start.y)
    (min(distance, click_reach), across, distance)
  })

  if nearest is some(item) { [item] } else { [] }
}
