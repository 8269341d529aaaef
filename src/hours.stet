// When a client's mailings may go out, by Bangkok's clock and calendar.
import json { Json }
import time { Date }

pub const bangkok_offset = 7 * 60  // In minutes. Thailand has no daylight saving time.

const max_closed_dates = 400

pub type Weekday = mon | tue | wed | thu | fri | sat | sun

// A time of day, which is written as in "09:15".
pub data QuarterHour { minutes: Int } where 0 <= minutes <= 24 * 60 and minutes % 15 == 0

pub QuarterHour is Shown {
  fn text(self) -> Text {
    "{(@minutes / 60).zero_pad(2)}:{(@minutes % 60).zero_pad(2)}"
  }
}

pub QuarterHour is FromText {
  misfit = "must be a quarter hour from 00:00 to 24:00"

  fn read(text: Str) -> QuarterHour? {
    List
      .filled_by(24 * 4 + 1, n => QuarterHour { minutes: n * 15 })
      .first_where(it => it.text() == text)
  }
}

pub type Days = List<Weekday> where not it.is_empty(), "must have at least one day"
pub type ClosedDate = Date where it.year < 9999, "must be before the year 9999"
pub type ClosedDates = List<ClosedDate> where it.size <= max_closed_dates

pub data Hours is Json {
  days: Days,
  from: QuarterHour,
  before: QuarterHour,
  closed_dates: ClosedDates,
} where from.minutes < before.minutes, "from must be earlier than before"

pub const always = Hours {
  days: [:mon, :tue, :wed, :thu, :fri, :sat, :sun],
  from: QuarterHour { minutes: 0 },
  before: QuarterHour { minutes: 24 * 60 },
  closed_dates: [],
}

// The same hours, with the days and dates in order, each once.
pub fn Hours.tidied(self) -> Hours {
  var dates = @closed_dates.sorted()
  dates.dedup()
  Hours { ..self, days: Weekday.all.filter(day => @days.has(day)), closed_dates: dates }
}

// The day in Bangkok, counted from Thursday 1970-01-01.
pub fn day_of(at: Moment) -> Int { (at.seconds() + bangkok_offset * 60).floor_div(24 * 3600) }

fn time_on(day: Int, time: QuarterHour) -> Moment {
  Moment.from_seconds((day * 24 * 60 + time.minutes - bangkok_offset) * 60)
}

fn Hours.is_open_on(self, day: Int) -> Bool {
  @days.any(it => Int(it) == (day + Int(Weekday.thu)).floor_mod(7))
    and not @closed_dates.any(date => date.day_number() == day)
}

pub fn Hours.has(self, at: Moment) -> Bool {
  claim result == is_inside(self, at)

  day = day_of(at)
  @is_open_on(day) and time_on(day, @from) <= at < time_on(day, @before)
}

// The earliest time inside the hours, from this one on. There is one, since closed dates run out.
pub fn Hours.first_from(self, earliest: Moment) -> Moment {
  claim result >= earliest and is_inside(self, result)
  claim every time: Moment {
    if earliest <= time < result { not is_inside(self, time) }
  }

  var day = day_of(earliest)
  while not @is_open_on(day) or time_on(day, @before) <= earliest { day += 1 }
  max(earliest, time_on(day, @from))
}

// The terms of the claims. They count time for themselves, and don't use the code's constants.

const minute_micros = 60 * 1_000_000
const day_micros = 24 * 60 * minute_micros

spec fn local_micros(at: Moment) -> Int { at.micros() + 420 * minute_micros }

pub spec fn local_day(at: Moment) -> Int { local_micros(at).floor_div(day_micros) }

// Day 4, which is 1970-01-05, was a Monday.
pub spec fn is_inside(hours: Hours, at: Moment) -> Bool {
  since_midnight = local_micros(at).floor_mod(day_micros)
  (any weekday in hours.days { Int(weekday) == (local_day(at) - 4).floor_mod(7) })
    and (every date in hours.closed_dates { date.day_number() != local_day(at) })
    and hours.from.minutes * minute_micros <= since_midnight < hours.before.minutes * minute_micros
}
