// What a scout records about their talks with a player.

// How talks are going, from the most hopeful to the least.
pub table Interest | label: Str {
  keen             | "Keen"
  interested       | "Interested"
  undecided        | "Undecided"
  not_contacted    | "Not contacted"
  cooling          | "Cooling off"
}

pub table Channel | label: Str {
  call            | "Phone call"
  message         | "Message"
  meeting         | "Meeting"
  game            | "At a game"
}

pub type Summary = Text
  where not it.is_blank() and it.char_count() <= 4_000,
    "Say what came up, in up to 4,000 characters."
