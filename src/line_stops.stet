// Run to line's stops, which take no search to find.

import ./code { Code }
import ./op { temporary_flag }
import ./program { Program, SourceLine }

// Plants a stop at each of the line's statements, whether or not the machine can get there.
pub fn plant_line(program: Program, line: SourceLine, edit code: Code) {
  claim code.adds_stops_to(old code)
  claim every statement in program.statements {
    if program.is_on_source_line_spec(statement, line) {
      code.has(statement.address, temporary_flag)
    }
  }

  statements = program.statements_on(line)
  for at, index in reverse statements {
    invariant every done in at..statements.size {
      code.has(program.statements[statements[done]].address, temporary_flag)
    }

    code.plant(program.statements[index].address)
  }
}
