// Keeps the outer part of the stack from one command to the next, since little of it changes.

import ./instruction { Address }
import ./program { Frame, NumberedFrame, Program }

// Each command compares this many calls at most. Any deeper ones are looked up when they're read.
const most_calls = 128

// These are all outermost first. `ends` has the number of frames up to and including each call's.
pub type Callers {
  returns: List<Address> = [],
  ends: List<Size> = [],
  frames: List<NumberedFrame> = [],
}

pub fn Callers.new() -> Callers { Callers {} }

pub fn Callers.update(edit self, program: Program, all_returns: [Address]) {
  returns = all_returns.first_items(most_calls)
  if returns == @returns { return }

  kept = returns.common_prefix(@returns).size
  @returns.truncate(kept)
  @ends.truncate(kept)
  @frames.truncate(@ends.last() else 0)
  for address in returns[kept..] {
    start = @frames.size
    program.each_frame(program.place_of_call(address), frame => @frames.push(frame))
    @frames[start..].reverse()
    @returns.push(address)
    @ends.push(@frames.size)
  }
}

// The number of frames that are kept.
pub fn Callers.size(self) -> Size { @frames.size }

// Adds the frames of all the callers, innermost first. `returns` has to be as it was last updated.
pub fn Callers.add_frames(self, program: Program, returns: [Address], edit frames: List<Frame>) {
  for address in reverse returns[@returns.size..] {
    program.add_frames(program.place_of_call(address), edit frames)
  }

  for frame in reverse @frames { frames.push(program.named(frame)) }
}
