// Istanbul's clocks, which have stayed three hours ahead of UTC all year since 2016.
import time

const utc_offset = 3h

pub fn midnight(date: time.Date) -> Moment { date.start_of_day() - utc_offset }

pub fn date(at: Moment) -> time.Date { time.date(at + utc_offset) }

pub fn date_and_time(at: Moment) -> Text { "{date(at)}T{time_of_day(at)}" }

// Gives the date too, unless it's the day that the reader asked about.
pub fn time_on(day: time.Date, at: Moment) -> Text {
  if date(at) == day { time_of_day(at) } else { date_and_time(at) }
}

// Reads a time in just the form that `time_on` writes for that day.
pub fn parse_time_on(day: time.Date, text: Str) -> Moment? {
  (first, rest) = text.cut('T')
  on = if rest is none { day } else { try time.Date.parse(first) }
  at = on.at(try time.TimeOfDay.parse(rest else first)).round_down(1s) - utc_offset
  if time_on(day, at) == text { at } else { none }
}

fn time_of_day(at: Moment) -> Text {
  clock = time.time_of_day(at + utc_offset)
  "{clock.hour.zero_pad(2)}:{clock.minute.zero_pad(2)}:{clock.second.zero_pad(2)}"
}

test "the day turns at 21:00 UTC" {
  day = time.Date { year: 2027, month: 3, day: 1 }
  expect "{midnight(day)}" == "2027-02-28T21:00:00.000Z"
  expect time_on(day, midnight(day)) == "00:00:00"
  expect time_on(day, midnight(day) - 1s) == "2027-02-28T23:59:59"
}

test "a time reads back as it was written, on its own day or another" (seconds: i32) {
  day = time.Date { year: 2027, month: 3, day: 1 }
  at = midnight(day) + 1s * seconds
  expect parse_time_on(day, time_on(day, at)) == at
}
