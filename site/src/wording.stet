// Phrases that several screens use.
import locale
import messages
import time { Date }

table Say                               | text: Literal? {
  evening_of(weekday: Text, date: Text) | `{weekday} evening, {date}`
  day_of(weekday: Text, date: Text)     | `{weekday}, {date}`
  open_until(weekday: Text)             | `Open until 3 pm on {weekday}`
}

Say is translated

pub fn evening_name(day: Date) -> Text {
  say(:evening_of(locale.date(day, :weekday), locale.date(day, :month_and_day)))
}

pub fn day_name(day: Date) -> Text {
  say(:day_of(locale.date(day, :weekday), locale.date(day, :month_and_day)))
}

pub fn open_until(day: Date) -> Text {
  say(:open_until(locale.date(day.plus_days(1) else day, :weekday)))
}

// By the cooperative's clocks, wherever the reader is.
pub fn clock_time(at: Moment) -> Text { locale.moment_time(at, zone: "America/Lima") }
