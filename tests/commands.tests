// Helps to give a session the same commands as the model or the plain version, and to compare them.

import stepper { Session, Skip, Stop }
import ./model { Command, Model }
import ./plain/session as plain

pub fn run(edit session: Session, command: Command, budget: Int) -> Stop {
  match command {
    :next_line => session.next_line(budget)
    :step_into => session.step_into(budget)
    :finish => session.finish(budget)
    :resume => session.resume(budget)
  }
}

// Changes the skip in both, and checks that they still agree.
pub fn toggle_skip(edit session: Session, edit model: Model, skip: Skip) {
  if model.skips.find(skip) is some(index) {
    _ = model.skips.remove(index)
    session.remove_skip(skip)
  } else {
    model.skips.push(skip)
    session.add_skip(skip)
  }

  expect session.skips() == model.skips and session.stack() == model.stack()
}

// Whether the package's answer is the same as the plain version's latest. On the way out of a
// recursion that one plans afresh for each call, so there their pauses and stops may differ.
pub fn agrees(stop: Stop, reference: plain.Session, expected: Stop) -> Bool {
  if not reference.has_met_recursion() { return stop == expected }
  (stop.reason, stop.position, stop.work.instructions)
    == (expected.reason, expected.position, expected.work.instructions)
}
