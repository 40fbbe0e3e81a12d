// Where a screening stands. One that's reopened was cleared, until its film's list changed.
pub table Status | label: Str {
  waiting        | "Waiting"
  reopened       | "Reopened"
  cleared        | "Cleared"
  declined       | "Declined"
  withdrawn      | "Withdrawn"
}

pub fn Status.needs_decision(self) -> Bool { self is :waiting | :reopened }
pub fn Status.is_off(self) -> Bool { self is :declined | :withdrawn }
