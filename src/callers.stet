// Keeps the outer part of the stack from one command to the next, since little of it changes.

import ./instruction { Address }
import ./layout { Place }
import ./program { Frame, NumberedFrame, Program }

// Each command compares this many calls at most. Any deeper ones are looked up when they're read.
const most_calls = 128

// These are all outermost first. `ends` has the number of frames up to and including each call's.
pub type Callers {
  returns: List<Address> = [],
  ends: List<Size> = [],
  frames: List<NumberedFrame> = [],
}

pub fn Callers.new() -> Callers { Callers {} }

pub fn Callers.update(edit self, program: Program, all_returns: [Address]) {
  proved require @has_frames_of(program)
  claim @is_for(program, all_returns)

  outer = all_returns.first_items(most_calls)
  if outer == @returns { return }

  kept = outer.common_prefix(@returns).size
  @returns.truncate(kept)
  @ends.truncate(kept)
  @frames.truncate(@ends.last() else 0)
  for done, address in outer[kept..] {
    invariant @has_frames_of(program) and @returns == outer[..kept + done]

    @push(program, address)
  }
}

inline fn Callers.push(edit self, program: Program, return_address: Address) {
  proved require @has_frames_of(program)
  claim @has_frames_of(program) and @returns == old @returns + [return_address]

  spec wanted = program.frames_of_call(return_address)
  start = @frames.size
  var next: Place? = program.place_of_call(return_address)
  while next is some(place) {
    invariant every at in start..@frames.size {
      program.with_names(@frames[at]) == wanted[at - start]
    }

    invariant wanted[@frames.size - start..] == program.frames_from(next)

    (frame, caller) = program.frame_at(place)
    @frames.push(frame)
    next = caller
  }

  @frames[start..].reverse()
  @returns.push(return_address)
  @ends.push(@frames.size)
}

// The number of frames that are kept.
pub fn Callers.size(self) -> Size { @frames.size }

// Adds the frames of all the callers, innermost first.
pub fn Callers.add_frames(
  self,
  program: Program,
  all_returns: [Address],
  edit frames: List<Frame>,
) {
  proved require @is_for(program, all_returns)
  claim frames == old frames + program.frames_of_calls(all_returns)

  for depth in reverse @returns.size..all_returns.size {
    invariant frames + program.frames_of_calls(all_returns[..depth])
      == old frames + program.frames_of_calls(all_returns)

    program.add_frames(program.place_of_call(all_returns[depth]), edit frames)
  }

  spec (deeper, kept) = (frames, program.frames_of_calls(@returns))
  proof the_frames_are_in_reverse(self, program, @returns.size)
  for at, frame in reverse @frames {
    invariant frames == deeper + kept[..@frames.size - at]

    frames.push(program.named(frame))
  }
}

// What's kept is the outer part of this stack.
pub spec fn Callers.is_for(self, program: Program, all_returns: [Address]) -> Bool {
  @has_frames_of(program) and @returns.is_prefix_of(all_returns)
}

pub spec fn Callers.has_frames_of(self, program: Program) -> Bool {
  opaque
  @ends.size == @returns.size and @start(@ends.size) == @frames.size and every call, end in @ends {
    wanted = program.frames_of_call(@returns[call])
    end == @start(call) + wanted.size
      and (every later in call..@ends.size { end <= @ends[later] })
      and every at in @start(call)..end {
        @frames.get(at) is some(frame) and program.with_names(frame) == wanted[end - 1 - at]
      }
  }
}

spec fn Callers.start(self, call: Int) -> Int { @ends.get(call - 1) else 0 }

proof fn the_frames_are_in_reverse(callers: Callers, program: Program, count: Int) {
  spec (wanted, end) = (program.frames_of_calls(callers.returns[..count]), callers.start(count))

  require callers.has_frames_of(program), 0 <= count <= callers.returns.size
  decreases count

  claim wanted.size == end and every at in 0..end {
    callers.frames.get(at) is some(frame) and program.with_names(frame) == wanted[end - 1 - at]
  }

  if count > 0 { the_frames_are_in_reverse(callers, program, count - 1) }
}
