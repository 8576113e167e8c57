// The library as other projects see it. They add this folder by `stet add DIR SCOPE/reserve`, and
// then write `import SCOPE/reserve`. src/book.stet has the calls, and the claims about them.

pub module

import ./src/battery
import ./src/book
import ./src/commitments
import ./src/envelope

// A book, and its answers.
pub type Book = book.Book
pub type Verdict = book.Verdict
pub type Refusal = book.Refusal
pub type Mistake = book.Mistake
pub type BadStep = book.BadStep
pub type Breach = envelope.Breach
pub type Limit = battery.Limit
pub type Call = commitments.Call
pub type Calls = commitments.Calls

// What a book is given.
pub type Battery = battery.Battery
pub type Commitment = commitments.Commitment
pub type Slots = commitments.Slots
pub type Step = book.Step
pub type Kind = commitments.Kind
pub type Direction = commitments.Direction

// The numbers in those.
pub type Slot = envelope.Slot
pub type SlotCount = commitments.SlotCount
pub type Seconds = battery.Seconds
pub type Megawatts = battery.Megawatts
pub type Power = battery.Power
pub type MegawattHours = battery.MegawattHours
pub type Energy = battery.Energy
pub type Share = battery.Share
pub type Efficiency = battery.Efficiency
pub type Fraction = battery.Fraction
