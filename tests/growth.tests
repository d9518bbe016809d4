// A call's work mustn't grow much faster than its input. Each run here takes about a second at
// most, and would take many times the limit of 30 s if the work were quadratic.

import stepper { Image, Instruction }
import ../src/build { function, statement }
import ./samples { session_at, summary }

test "step into doesn't search a library again for each function that the line calls" {
  // Each function returns at once, but might go on to code that ends in a computed call.
  (count, shared_size) = (20_000, 500_000)
  (library, shared) = (u32(count + 1), u32(3 * count + 1))
  var code = List.filled_by(count, index => Instruction.call(library + u32(2 * index)))
  code.push(:halt)
  for _ in 0..count { code.extend([:jump_if_not_zero(0, shared), :ret]) }
  code.grow_by(shared_size, :nop)
  code.extend([:call_register(1), :ret])

  scopes = [function("main", [(0, library)]), function("library", [(library, u32(code.size))])]
  markers = [statement(0, 1), statement(library - 1, 2)]
  var session = session_at(Image { code, scopes, markers }, "main.c", 1)
  expect summary(session.step_into()) == "stepped: main at main.c:2"
}
