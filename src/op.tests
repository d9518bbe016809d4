test "an op leads where its instruction does" (instruction: Instruction) {
  encoded = Op(instruction)
  kind = encoded.kind()
  expect kind.falls_through() == instruction.falls_through()
  expect instruction.target() == if kind.has_target() { some(encoded.target()) } else { none }
}
