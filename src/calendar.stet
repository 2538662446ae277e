// The club's dates are Finland's, wherever the server is.
import calls
import time { Date }
import tzdata

pub fn date_at(now: Moment) -> Date {
  tzdata.load("Europe/Helsinki")?.to_local(now).date else panic("tzdata has Helsinki")
}

pub fn check_not_past(day: Date, now: Moment, field: Literal) {
  if day < date_at(now) {
    fail calls.invalid("That day has already passed.", field: field)
  }
}
