// Gives a session the commands that the model takes.

import stepper { Session, Skip, Stop }
import ./model { Command, Model }

pub fn run(edit session: Session, command: Command, budget: Int) -> Stop {
  match command {
    :next_line => session.next_line(budget)
    :step_into => session.step_into(budget)
    :finish => session.finish(budget)
    :resume => session.resume(budget)
  }
}

// Changes the skip in both, and checks that they still agree.
pub fn toggle_skip(edit session: Session, edit model: Model, skip: Skip) {
  if model.skips.find(skip) is some(index) {
    _ = model.skips.remove(index)
    session.remove_skip(skip)
  } else {
    model.skips.push(skip)
    session.add_skip(skip)
  }

  expect session.skips() == model.skips and session.stack() == model.stack()
}
