// Turns next line, step into and finish into machine stops, even in reordered and inlined code.

pub module

import ./src/instruction
import ./src/machine

// The machine.
pub type Address = instruction.Address
pub type Register = instruction.Register
pub type Instruction = instruction.Instruction
pub type Capacity = machine.Capacity
pub type Ending = machine.Ending
pub type Fault = machine.Fault
