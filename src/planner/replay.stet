// Plants the exits that are remembered for a callee, in the order that a search would find them.

part of planner

// The exits from `next` up to `end` are still to plant, and the replay has gone this distance.
data Replay { next: Size, end: Size, distance: u32 = 0 }

// Begins to plant the exits that a callee leads to, and says whether that needs another turn.
inline fn Planner.start_replay(edit self, start: Address, edit code: Code) -> Bool {
  proved require @knows(code) and not @callees.is_spent and @owes_given_exits(code)
  claim @extends(code, old self, old code) and has_only_replays(@queue, old @queue.size)
  claim @owes_given_exits(code)
  claim every at: Int {
    if (old self).callees.has_given(at) or code.setup().leads_to(start, at) {
      @callees.has_given(at)
    }
  }

  claim every next in 0..old @queue.size + 1 {
    if (old self).has_queued_replays(next, -1) { @has_queued_replays(next, -1) }
  }

  (first, end) = @callees.exits_from(edit code, start)
  proof dead_ends_have_no_exits(code)
  @replays.push(Replay { next: first, end })
  @replay(u32(@replays.size - 1), edit code)
}

// Takes a replay's turn, and says whether it needs another.
fn Planner.replay(edit self, id: u32, edit code: Code) -> Bool {
  proved require @owes_given_exits(code)
  claim @extends(code, old self, old code) and has_only_replays(@queue, old @queue.size)
  claim @owes_given_exits(code)
  claim every next in 0..old @queue.size + 1 {
    if (old self).has_queued_replays(next, id) { @has_queued_replays(next, -1) }
  }

  edit replay = @replays[id]
  while replay.next < replay.end and @callees.exits[replay.next].distance == replay.distance {
    code.plant(@callees.exits[replay.next].address)
    replay.next += 1
  }

  if replay.next == replay.end { return false }
  replay.distance += 1
  @queue.push(:replay(id))
  true
}

// Once the queue has only replays, a sort gives the order that taking turns would.
fn Planner.finish_replays(self, next: Size, edit code: Code) {
  claim code.adds_stops_to(old code) and has_only_replays(@queue, next)
  claim if @has_queued_replays(next, -1) and @owes_given_exits(old code) {
    every at: Int {
      if @callees.has_given(at) { code.has(at, temporary_flag) }
    }
  }

  var rest = List<Exit>()
  for done, visit in @queue[next..] {
    invariant every turn in next..next + done {
      @queue[turn] is :replay(id) and @replays.get(id) is some(each) and every at: Int {
        if is_among(@callees.exits, each.next, each.end, at) { is_among(rest, 0, rest.size, at) }
      }
    }

    :replay(id) = visit else panic("only replays are left")
    replay = @replays[id]
    for exit in @callees.exits[replay.next..replay.end] {
      rest.push(Exit { ..exit, distance: exit.distance - replay.distance })
    }
  }

  if @queue.size - next > 1 { rest.sort_by(exit => exit.distance) }
  for done, exit in rest {
    invariant code.adds_stops_to(old code)
      and every each in rest[..done] { code.has(each.address, temporary_flag) }

    code.plant(exit.address)
  }
}
