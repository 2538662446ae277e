// What the manager offers a player for next season.
import time { Date }

// The upper limit is far above any club's pay. It's there so that totals can't overflow.
pub type Euros = Int where 0 <= it <= 10_000_000, "Enter whole euros, from 0 to 10,000,000."
pub type Extras = Text where it.char_count() <= 1_000, "Keep the other terms to 1,000 characters."

pub data Terms { pay: Euros, extras: Extras = "", answer_by: Date? = none }
