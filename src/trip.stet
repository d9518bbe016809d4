// What one run of the machine may do, in the terms of single stepping. This is only for claims.

import ./code { Code }
import ./machine { Watch }
import ./op { paused_at_home_flag, paused_in_callee_flag }
import ./state { State }

pub spec data Trip { code: Code, watch: Watch, start: State, limit: Int }

// Single stepping gets to this state, and passes no ending and no stop that it should heed.
pub spec fn Trip.leads_to(self, state: State, count: Int) -> Bool {
  opaque

  claim if result {
    count >= 0 and state == @start.after(@code.instructions, count)
  }

  code = @code.instructions
  count >= 0 and state == @start.after(code, count) and every done in 0..count {
    spec passed = @start.after(code, done)
    passed.ending(code) is none and @may_leave(passed, done)
  }
}

pub spec fn Trip.may_leave(self, state: State, count: Int) -> Bool {
  count == 0 or not @code.stops_at(state.pc) or @is_known_pause(state)
}

// The step has gone on from here before, at this level, and so it has from a followed jump's
// target.
pub spec fn Trip.is_known_pause(self, state: State) -> Bool {
  opaque
  code = @code.instructions
  is_home = state.depth() == @watch.depth
  paused = if is_home { paused_at_home_flag } else { paused_in_callee_flag }
  follows = if is_home { @watch.follows_home } else { @watch.follows_callees }
  state.depth() >= @watch.depth and @code.has(state.pc, paused) and match state.instruction(code) {
    :jump_register(a) if follows =>
      @code.has(state.value(a), paused) and not @code.setup().is_computed(state.value(a))
    :call_register(_) => not follows
    else => true
  }
}
