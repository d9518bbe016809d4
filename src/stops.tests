test "a breakpoint outlasts a temporary stop at the same address" {
  var stops = Stops(3)
  stops.set_breakpoint(1, true)
  stops.plant(1)
  stops.plant(2)
  stops.plant(2)
  expect stops.planted == [1, 2] and stops.has(2)

  stops.remove_temporary()
  expect stops.has(1) and not stops.has(2) and stops.planted.is_empty()
}
