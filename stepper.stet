// Turns next line, step into and finish into machine stops, even in reordered and inlined code.

pub module

import ./src/image
import ./src/instruction
import ./src/machine
import ./src/program
import ./src/session
import ./src/skips
import ./src/step

// The debugger. Its commands are Session's methods.
pub type Session = session.Session
pub type Budget = session.Budget
pub type Stop = session.Stop
pub type Reason = session.Reason
pub type Work = step.Work
pub type NoStatement = session.NoStatement
pub type Skip = skips.Skip
pub type NothingToSkip = skips.NothingToSkip
pub type Position = program.Position
pub type Frame = program.Frame

// The machine.
pub type Address = instruction.Address
pub type Register = instruction.Register
pub type Instruction = instruction.Instruction
pub type Capacity = machine.Capacity
pub type Ending = machine.Ending
pub type Fault = machine.Fault

// What a compiler hands over.
pub type Image = image.Image
pub type Scope = image.Scope
pub type ScopeId = image.ScopeId
pub type Range = image.Range
pub type CallSite = image.CallSite
pub type Marker = image.Marker
pub type Line = image.Line
pub type Invalid = image.Invalid
