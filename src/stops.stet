// The addresses at which the machine stops. The user's breakpoints and a step's temporary stops
// have separate flags, so that removing one kind never removes the other.
import ./instruction { Address }

pub data Flags { is_breakpoint: Bool = false, is_temporary: Bool = false }

// `planted` lists the temporary stops, so that removing them doesn't take a pass over the code.
pub type Stops { pub readonly flags: List<Flags>, pub readonly planted: List<Address> }
  claim every address in @planted { address < @flags.size }
  claim every address: Address {
    if address < @flags.size and @flags[address].is_temporary { @planted.has(address) }
  }

pub fn Stops.new(code_size: Size) -> Stops {
  Stops { flags: List.filled(code_size, Flags {}), planted: [] }
}

pub fn Stops.has(self, address: Address) -> Bool {
  flags = @flags[address]
  flags.is_breakpoint | flags.is_temporary
}

pub fn Stops.set_breakpoint(edit self, address: Address, is_set: Bool) {
  @flags[address].is_breakpoint = is_set
}

// Plants a temporary stop, unless there's one there already.
pub fn Stops.plant(edit self, address: Address) {
  claim @has(address) and @has_same_breakpoints(old self)

  if @flags[address].is_temporary { return }
  @flags[address].is_temporary = true
  @planted.push(address)
}

pub fn Stops.remove_temporary(edit self) {
  claim @has_only_breakpoints() and @has_same_breakpoints(old self)

  for address in @planted { @flags[address].is_temporary = false }
  @planted.clear()
}

pub spec fn Stops.has_only_breakpoints(self) -> Bool {
  every address: Address {
    if address < @flags.size { not @flags[address].is_temporary }
  }
}

pub spec fn Stops.has_same_breakpoints(self, other: Stops) -> Bool {
  @flags.size == other.flags.size
    and every at, flags in @flags { flags.is_breakpoint == other.flags[at].is_breakpoint }
}
