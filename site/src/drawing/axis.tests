fn labels(axis: Axis) -> List<Text> { axis.ticks.map(tick => tick.label) }

test "ticks fall on round numbers" {
  expect labels(Axis.around([-7.3, -1.2], 5)) == ["-8", "-6", "-4", "-2", "0"]
  expect labels(Axis.around([0.12, 0.38], 4)) == ["0.1", "0.2", "0.3", "0.4"]
  expect labels(Axis.spanning(-3.0, 362.0, 4)) == ["0", "100", "200", "300"]
}

test "a flat or empty series still gets an axis" {
  expect labels(Axis.around([], 3)) == ["-0.01", "0.00", "0.01"]
  expect Axis.around([5.0, 5.0], 3).share(5.0).is_near(0.5, 0.2)
}

test "a time axis shows hours, or dates if it's long" {
  expect labels(Axis.of_times(50 * minute, 250 * minute)) == ["01:00", "02:00", "03:00", "04:00"]
  expect labels(Axis.of_times(minute, 3000 * minute)) == ["1970-01-02", "1970-01-03"]
}
