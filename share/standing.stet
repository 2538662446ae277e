// Where a player stands with the club, and the manager's decisions that change it.

pub table Standing | label: Str {
  prospect         | "Prospect"
  offered          | "Offer out"
  signed           | "Signed"
  refused          | "Refused"
  dropped          | "Dropped"
}

// Whether the club is still trying to sign them.
pub fn Standing.is_open(self) -> Bool { self is :prospect | :offered }

// Whether talks have ended with no place in the squad.
pub fn Standing.is_over(self) -> Bool { self is :refused | :dropped }

pub table Decision | label: Str       | outcome: Standing {
  sign             | "Record signing" | :signed
  refuse           | "Record refusal" | :refused
  withdraw         | "Withdraw offer" | :prospect
  drop             | "Stop pursuing"  | :dropped
  release          | "Release"        | :dropped
  reopen           | "Reopen talks"   | :prospect
}

pub table Decision.applies_to(self, standing: Standing) -> Bool {
  :sign or :refuse | :prospect or :offered => true
  :withdraw        | :offered              => true
  :drop            | :prospect             => true
  :release         | :signed               => true
  :reopen          | :refused or :dropped  => true
  _                | _                     => false
}
