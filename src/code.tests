test "a breakpoint outlasts a temporary stop at the same address" {
  var code = Code([:nop, :nop, :halt])
  code.set_breakpoint(1, true)
  code.plant(1)
  code.plant(2)
  code.plant(2)
  expect code.planted == [1, 2] and code.has_stop(2)

  code.remove_temporary()
  expect code.has_stop(1) and not code.has_stop(2) and code.planted.is_empty()
}

test "a stop that's left for a callee's exit goes with the others in the end" {
  var code = Code([:nop, :call_register(0), :halt])
  code.plant(1)
  code.plant(2)
  code.keep_only_exits()
  expect code.has_stop(1) and not code.has_stop(2) and code.planted.is_empty()

  code.remove_temporary()
  expect not code.has_stop(1)
}
