// How the code's flags stand for the debug information and the breakpoints.

import ./code { Code }
import ./meaning { function_at }
import ./op { border_flag, breakpoint_flag, statement_flag }
import ./program { Program }
import ./scopes { ScopeTree, Span, is_border }
import ./setup { Setup }

pub fn mark_borders(edit code: Code, tree: ScopeTree, spans: [Span]) {
  claim code.differs_only_in(old code, border_flag)
  claim every at in 0..code.ops.size {
    if is_border(tree.scopes, spans, at) { code.has(at, border_flag) }
  }

  for done, Span { range, scope } in spans {
    invariant every at in 0..code.ops.size {
      if is_border(tree.scopes, spans[..done], at) { code.has(at, border_flag) }
    }

    if range.start < code.ops.size and tree.function(scope) == scope {
      code.mark(range.start, border_flag)
    }
  }
}

pub fn mark_statements(edit code: Code, program: Program) {
  proved require code.lacks(statement_flag)
  claim code.differs_only_in(old code, statement_flag)
  claim every at: Int { code.has(at, statement_flag) == program.has_statement(at) }

  for done, statement in program.statements {
    invariant every at: Int {
      code.has(at, statement_flag)
        == any index in 0..done { program.statements[index].address == at }
    }

    code.mark(statement.address, statement_flag)
  }
}

pub fn mark_skipped(edit code: Code, program: Program) {
  claim code.differs_only_in(old code, 0) and has_skips_of(program, code.setup())
  claim if has_flags_for(program, (old code).setup()) { has_flags_for(program, code.setup()) }

  var skipped = List<Bool>()
  if not program.skips.list.is_empty() {
    skipped.grow_to(code.ops.size, true)
    for done, statement in program.statements {
      invariant every each in program.statements[..done] {
        program.is_skipped(each.scope) or skipped.get(each.address) != true
      }

      if not program.has_skip_on(statement.scope) { skipped[statement.address] = false }
    }
  }

  code.set_skipped(skipped)
}

// Just the statements are flagged, and so is each place where code may fall into another function.
pub spec fn has_flags_for(program: Program, code: Setup) -> Bool {
  opaque
  scopes = program.tree.scopes
  (every at: Int { code.has(at, statement_flag) == program.has_statement(at) })
    and every at in 1..code.instructions.size {
      function_at(scopes, at) == function_at(scopes, at - 1) or code.has(at, border_flag)
    }
}

// A callee is only left to pass an address if all of its statements are skipped.
pub spec fn has_skips_of(program: Program, code: Setup) -> Bool {
  opaque

  claim if code.skipped.is_empty() { result }

  every statement in program.statements {
    if code.is_skipped(statement.address) { program.is_skipped(statement.scope) }
  }
}

// An address has a breakpoint's flag just if one of its statements has a breakpoint.
pub spec fn has_breakpoint_flags(program: Program, has_breakpoint: [Bool], code: Code) -> Bool {
  has_breakpoint.size == program.statements.size and every at: Int {
    code.has(at, breakpoint_flag) == is_breakpoint_at(program, has_breakpoint, at)
  }
}

pub spec fn is_breakpoint_at(program: Program, has_breakpoint: [Bool], at: Int) -> Bool {
  opaque
  any index, statement in program.statements {
    statement.address == at and has_breakpoint.get(index) == true
  }
}
