// Each account has one role, which is saved as its rank (`user.role`).

pub table Role | label: Str | summary: Str {
  coach        | "Coach"    | "Follows the field and the list, and changes nothing."
  scout        | "Scout"    | "Enters players, and holds the talks with their own prospects."
  manager      | "Manager"  | "Makes offers, records answers, and can demote or disable anyone else."
}

// The gap is for later roles, since a saved rank can't change its meaning.
pub table Role.rank(self) -> Int {
  :coach   => 0
  :scout   => 1
  :manager => 5
}

pub fn with_rank(rank: Int) -> Role {
  if rank >= Role.manager.rank() { return :manager }
  if rank >= Role.scout.rank() { :scout } else { :coach }
}
