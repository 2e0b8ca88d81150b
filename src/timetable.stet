// The sailings that the operator publishes.
import json { Json }
import time
import ./fleet { Mmsi, Name }
import ./istanbul

pub type Weekday = mon | tue | wed | thu | fri | sat | sun

// A night boat belongs to the day before, so 24:15 is a quarter past midnight.
pub const service_day_hours = 30
pub type Minutes = Int where 0 <= it < service_day_hours * 60
pub data ServiceTime { minutes: Minutes }

pub ServiceTime is Shown {
  fn text(self) -> Text {
    "{(@minutes / 60).zero_pad(2)}:{(@minutes % 60).zero_pad(2)}"
  }
}

pub ServiceTime is FromText {
  misfit = "must be a time from 00:00 to 29:59"

  fn read(text: Str) -> ServiceTime? {
    [_, _, ':', _, _] = text.bytes else return none
    hour = try text.bytes[..2].parse_digits(10)
    minute = try text.bytes[3..].parse_digits(10)
    if minute >= 60 { return none }
    ServiceTime { minutes: try Minutes.of(60 * hour + minute) }
  }
}

// The time is when the boat leaves, or at the last stop when it arrives.
pub data Stop is Json { pier: Name, time: ServiceTime }

pub data Service is Json {
  name: Name,
  vessel: Name,
  days: List<Weekday> = [:mon, :tue, :wed, :thu, :fri, :sat, :sun],
  from: time.Date? = none,
  until: time.Date? = none,  // The last day on which it may run.
  except: List<time.Date> = [],
  stops: List<Stop>,
}

pub fn Service.runs_on(self, day: time.Date) -> Bool {
  @days.has(Weekday.all[day.weekday() - 1])
    and (@from else day) <= day <= (@until else day)
    and not @except.has(day)
}

// Whether both may run on one day, going by their seasons and days of the week.
pub fn Service.shares_days_with(self, other: Service) -> Bool {
  @days.any(day => other.days.has(day))
    and not is_before(@until, other.from)
    and not is_before(other.until, @from)
}

fn is_before(end: time.Date?, start: time.Date?) -> Bool {
  end is some(last) and start is some(first) and last < first
}

pub fn Service.mistake(self) -> Text? {
  if is_before(@until, @from) { return "ends before its first day" }
  if @stops.size < 2 { return "needs two stops" }
  for at in 1..@stops.size {
    (previous, stop) = (@stops[at - 1], @stops[at])
    if stop.pier == previous.pier { return "stops at {stop.pier} twice in a row" }
    if stop.time.minutes <= previous.time.minutes { return "has {stop.time} after {previous.time}" }
  }

  none
}

pub data PlannedStop { pier: Name, due: Moment }

// A service on one day.
pub data Sailing { day: time.Date, name: Name, rostered: Mmsi, stops: List<PlannedStop> }
  where stops.size >= 2

pub fn Service.on(self, day: time.Date, rostered: Mmsi) -> Sailing {
  midnight = istanbul.midnight(day)
  stops =
    @stops.map(stop => PlannedStop { pier: stop.pier, due: midnight + 1m * stop.time.minutes })
  Sailing { day, name: @name, rostered, stops }
}
