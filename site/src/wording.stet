// Phrases that several screens use.
import locale
import messages
import time { Date }

table Say                               | text: Literal? {
  evening_of(weekday: Text, date: Text) | `{weekday} evening, {date}`
}

Say is translated

pub fn evening_name(day: Date) -> Text {
  say(:evening_of(locale.date(day, :weekday), locale.date(day, :month_and_day)))
}

// By the cooperative's clocks, wherever the reader is.
pub fn clock_time(at: Moment) -> Text { locale.moment_time(at, zone: "America/Lima") }
