// The codes of the refusals that the page acts on.

// An edit would end a keeping, and the manager hasn't confirmed its changes.
pub const unconfirmed = "unconfirmed"
