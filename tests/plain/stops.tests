// The addresses at which the machine stops. The user's breakpoints and a step's temporary stops
// have separate flags, so that removing one kind never removes the other.
import /src/instruction { Address }

pub data Flags { is_breakpoint: Bool = false, is_temporary: Bool = false }

// `planted` lists the temporary stops, so that removing them doesn't take a pass over the code.
// Those that have outlasted the goal that they were planted for are in `kept` instead.
pub type Stops {
  pub readonly flags: List<Flags>,
  pub readonly planted: List<Address>,
  kept: List<Address> = [],
}

pub fn Stops.new(code_size: Size) -> Stops {
  Stops { flags: List.filled(code_size, Flags {}), planted: [] }
}

pub fn Stops.has(self, address: Address) -> Bool {
  flags = @flags[address]
  flags.is_breakpoint | flags.is_temporary
}

pub fn Stops.set_breakpoint(edit self, address: Address, is_set: Bool) {
  @flags[address].is_breakpoint = is_set
}

// Plants a temporary stop, unless there's one there already.
pub fn Stops.plant(edit self, address: Address) {
  if @flags[address].is_temporary { return }
  @flags[address].is_temporary = true
  @planted.push(address)
}

pub fn Stops.remove_temporary(edit self) {
  for address in @planted + @kept { @flags[address].is_temporary = false }
  @planted.clear()
  @kept.clear()
}

pub fn Stops.keep_only(edit self, is_kept: fn(Address) -> Bool) {
  for address in @planted {
    if is_kept(address) { @kept.push(address) } else { @flags[address].is_temporary = false }
  }

  @planted.clear()
}
