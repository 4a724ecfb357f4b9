// Which evening it is. An evening is named by its date, and is open from 3 pm in Peru until 3 pm
// the next day. That leaves the morning for late counts, and for walking strays home.
import time { Date }

// Peru's clocks don't change with the seasons.
const peru_behind_utc = 5h
const opens_at = 15h

pub fn open_evening(now: Moment) -> Date {
  // 3 pm in Peru is 8 pm in UTC.
  claim if 0 <= now.ms() < 200_000_000_000_000 { 20h <= now - result.start_of_day() < 44h }

  time.date(now - peru_behind_utc - opens_at)
}

pub fn next_evening(now: Moment) -> Date { open_evening(now + 24h) }

test "an evening opens at 3 pm in Peru, and lasts through the next morning" {
  (moment, evening) = each(
    ("2027-03-01T14:59:59-05:00", "2027-02-28"),
    ("2027-03-01T15:00:00-05:00", "2027-03-01"),
    ("2027-03-01T23:30:00-05:00", "2027-03-01"),
    ("2027-03-02T08:00:00-05:00", "2027-03-01"),
  )

  expect "{open_evening(time.parse(moment) else never)}" == evening
}
