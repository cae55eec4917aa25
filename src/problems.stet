// The problems that an audit looks for, and how much of each is allowed.
import ./money { Price }
import ./schedule { Party, Stakeholder }

// Who would gain by making one withdrawal into two.
pub table Splitter | stakeholder: Stakeholder {
  customer         | :customer
  agent            | :agent
}

// Each of these has a section in the report.
pub type Problem = loss(Party) | jump | split(Splitter)

// The smallest banknote. Much less, and rounding to the naira would pass for a sudden jump.
pub const default_jump: Price = 5

// A warning takes more than this.
pub data Tolerances { jump: Price = default_jump, gain: Price = 0 }

// In kobo, like the sizes in meaning.stet.
pub spec fn Tolerances.of(self, problem: Problem) -> Int {
  match problem {
    :loss(_) => 0
    :jump => @jump.units
    :split(_) => @gain.units
  }
}
