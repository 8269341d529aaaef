// A slow, plain model of a calendar, which is written from the spec and calls none of the code.
// calendar_model.tests compares a Calendar with it, and server_model.tests the whole server.
import random
import time { Date }
import ./calendar { Priority }
import ./hours { Hours, QuarterHour, Weekday }
import ./inbox { Limits, Reason }

const persons = ["a", "b", "c", "d", "e"]
const week = 24h * 7

// A list has a bit for each person who is on it.
pub type ListBits = Int where 1 <= it < 32

// A list is named by its people.
pub fn list_name(bits: ListBits) -> Text {
  var name = ""
  for i, person in persons {
    if ((bits >> i) & 1) == 1 { name.add(person) }
  }

  name
}

// Most times are whole days or just short of one, so that ties and boundaries are common.
type Days = Int where 0 <= it <= 10
type HourCount = Int where 0 <= it <= 36
type MonthDays = Int where 29 <= it <= 31
type Minutes = Int where 0 <= it <= 31 * 24 * 60
pub type Span = days(Days) | hours(HourCount) | month(MonthDays) | minutes(Minutes)

pub fn Span.length(self) -> Duration {
  match self {
    :days(n) => 24h * n
    :hours(n) => 1h * n
    :month(n) => 24h * n
    :minutes(n) => 1m * n
  }
}

pub table Early | by: Duration {
  on_time       | 0s
  a_microsecond | 1us
  a_minute      | 1m
}

pub type WeeklyLimit = Int where 1 <= it <= 5

type DayBits = Int where 1 <= it < 128
type Quarter = Int where 0 <= it < 96

// Sending hours. `days` has a bit for each, from Monday. The others are the first and last quarter
// hours, in either order, and a closed date, in days from now.
pub data Schedule { days: DayBits, ends: (Quarter, Quarter), closed: Days }

pub fn Schedule.hours(self, now: Moment) -> Hours {
  (a, b) = @ends
  Hours {
    days: Weekday.all.filter(day => ((@days >> Int(day)) & 1) == 1),
    from: QuarterHour { minutes: 15 * min(a, b) },
    before: QuarterHour { minutes: 15 * max(a, b) + 15 },
    closed_dates: [date_of(now + 24h * @closed)],
  }
}

pub type Step =
  | book(ListBits, Span, Early, Priority)
  | freeze(u8)
  | cancel(u8)
  | move(u8, Span, Early, Bool)
  | set_limits(Span, WeeklyLimit)
  | set_hours(Schedule)
  | wait(Span)

// Generated lists of steps are mostly short, so these keep a calendar crowded for longer.
pub fn crowded_steps(seed: Int, count: Size) -> List<Step> {
  var rng = random.new(seed)
  List.filled_by(count, _ => match rng.below(10) {
    0 | 1 => Step.freeze(u8(rng.below(256)))
    2 => :cancel(u8(rng.below(256)))
    3 => :set_limits(some_span(edit rng, 2), 1 + rng.below(5))
    4 => :wait(some_span(edit rng, 4))
    else => {
      early = if rng.below(3) == 0 { Early.all[1 + rng.below(2)] } else { :on_time }
      :book(1 + rng.below(31), some_span(edit rng, 10), early, 1 + rng.below(5))
    }
  })
}

// The same, with new hours before every tenth step. They're wide, so most bookings are inside.
pub fn crowded_steps_with_hours(seed: Int, count: Size) -> List<Step> {
  var rng = random.new(seed)
  crowded_steps(seed, count).chunks(10).list().flat_map(steps => {
    days: Int = 127 & ~(1 << rng.below(8)) & ~(1 << rng.below(8))
    schedule = Schedule { days, ends: (rng.below(32), 95 - rng.below(32)), closed: rng.below(11) }
    [Step.set_hours(schedule)] + steps
  })
}

// The same, with a move after every other step.
pub fn crowded_steps_with_moves(seed: Int, count: Size) -> List<Step> {
  var rng = random.new(seed)
  crowded_steps_with_hours(seed, count).chunks(2).list().flat_map(steps => {
    early = if rng.below(3) == 0 { Early.all[1 + rng.below(2)] } else { :on_time }
    steps + [Step.move(u8(rng.below(256)), some_span(edit rng, 10), early, rng.below(3) > 0)]
  })
}

fn some_span(edit rng: random.Rng, max_days: Days) -> Span {
  match rng.below(12) {
    0 => :month(29 + rng.below(3))
    1 => :minutes(rng.below(20_000))
    2 | 3 => :hours(rng.below(37))
    else => :days(rng.below(max_days + 1))
  }
}

// `gets` has the letter of each person who is included. `reasons` has those that may be given for
// each person who isn't.
pub data Entry {
  id: Text,
  list: Text,
  at: Moment,
  priority: Priority,
  is_frozen: Bool = false,
  gets: Text = "",
  reasons: Map<Text, List<Reason>> = Map(),
}

pub data Model {
  now: Moment,
  gap: Duration,
  limit: WeeklyLimit,
  hours: Hours? = none,
  entries: List<Entry> = [],
}

fn date_of(at: Moment) -> Date { time.date(at + 7h) }

pub fn Model.is_inside(self, at: Moment) -> Bool {
  Hours { days, from, before, closed_dates } = @hours else return true
  clock = time.time_of_day(at + 7h)
  days.has(Weekday.all[date_of(at).weekday() - 1])
    and not closed_dates.has(date_of(at))
    and from.minutes <= clock.hour * 60 + clock.minute < before.minutes
}

pub fn Model.limits(self) -> Limits {
  Limits { min_gap_minutes: @gap.seconds() / 60, weekly_limit: @limit }
}

fn Model.times_of(self, person: Str, except: Str = "") -> List<Moment> {
  @entries.filter_map(it => if it.gets.contains(person) and it.id != except { it.at } else { none })
}

// Every reason why someone who gets mail at `others` can't have one more. If any week is full, so
// is one that starts with a mailing.
fn Model.obstacles(self, others: [Moment], at: Moment) -> List<Reason> {
  near = others.filter(other => max(other - at, at - other) < @gap)
  if not near.is_empty() { return near.map(other => Reason.too_close(other)) }

  starts = (others + [at]).filter(start => start <= at < start + week)
  starts
    .filter(start => others.count(other => start <= other < start + week) >= @limit)
    .map(start => Reason.full_week(start))
}

fn Model.share_out(edit self) {
  for edit entry in @entries {
    if not entry.is_frozen { entry = Entry { ..entry, gets: "", reasons: Map() } }
  }

  for priority in reverse 1..6 {
    for i in 0..@entries.size {
      if @entries[i].is_frozen or @entries[i].priority != priority { continue }
      for person in persons {
        if not @entries[i].list.contains(person) { continue }
        reasons = @obstacles(@times_of(person), @entries[i].at)
        if reasons.is_empty() {
          @entries[i].gets.add(person)
        } else {
          @entries[i].reasons[person] = reasons
        }
      }
    }
  }
}

// The harm: an unsent mailing puts one of its recipients over the limits.
fn Model.keeps_limits(self) -> Bool {
  @entries.all(
    entry => entry.at <= @now or persons.all(person => {
      not entry.gets.contains(person)
        or @obstacles(@times_of(person, entry.id), entry.at).is_empty()
    })
  )
}

// Neither freezing nor the passing of time is a reason for anyone's recipients to change.
pub fn Model.expect_sound(self) {
  var again = copy self
  again.share_out()
  expect @keeps_limits() and again.entries.map(it => it.gets) == @entries.map(it => it.gets)
  expect @entries.all(it => it.at <= @now or @is_inside(it.at))
}

// The first time inside the hours at which booking this would leave nobody out of any mailing. It
// tries each day, each moment at which another mailing stops counting, and the one just before
// that. From a time outside the hours, it tries the next quarter hour.
pub fn Model.clear_time(self, wanted: Entry) -> Moment {
  ends = @entries.flat_map(it => [it.at + @gap, it.at + week]).flat_map(end => [end - 1us, end])
  var at = wanted.at, next_day = at + 24h
  loop {
    while not @is_inside(at) { at = at.round_down(15m) + 15m }
    while next_day <= at { next_day += 24h }

    var trial = copy self
    trial.book(Entry { ..wanted, at })
    if trial.entries.map(it => it.gets) == @entries.map(it => it.gets) + [wanted.list] { return at }

    at = min(next_day, ends.filter(end => end > at).min() else next_day)
  }
}

// Each booking that has lost recipients since `earlier`, and how many, in order of their ids.
pub fn Model.losses_since(self, earlier: Model) -> List<(Text, Int)> {
  var losses = List<(Text, Int)>()
  for i, was in earlier.entries {
    lost = persons.count(it => was.gets.contains(it) and not @entries[i].gets.contains(it))
    if lost > 0 { losses.push((was.id, lost)) }
  }

  losses.sorted()
}

pub data Suggested {
  at: Moment,
  affected: Int,
  included: Int,
  omitted: Int,
  losses: List<(Text, Int)>,
}

// Books at each time that's considered, and sees who is left out or loses a mailing.
pub fn Model.suggestions(self, wanted: Entry, from: Moment, before: Moment) -> List<Suggested> {
  var by_day = Map<Date, Suggested>(), at = from.round_down(15m)
  while at < before {
    if at >= from and at > @now and @is_inside(at) {
      tried = @try_out(Entry { ..wanted, at })
      edit best = by_day.get_or_insert(date_of(at), tried)
      if tried.affected < best.affected { best = tried }
    }

    at += 15m
  }

  copy by_day.values().sorted_by(it => (it.affected, it.at)).first_items(5)
}

fn Model.try_out(self, wanted: Entry) -> Suggested {
  var trial = copy self
  trial.book(wanted)
  gets = trial.entries[@entries.size].gets
  var hurt = Set.of(persons.filter(it => wanted.list.contains(it) and not gets.contains(it)))
  for i, was in @entries {
    hurt.extend(
      persons.filter(it => was.gets.contains(it) and not trial.entries[i].gets.contains(it))
    )
  }

  Suggested {
    at: wanted.at,
    affected: hurt.size,
    included: gets.size,
    omitted: wanted.list.size - gets.size,
    losses: trial.losses_since(self),
  }
}

pub fn Model.book(edit self, entry: Entry) {
  @entries.push(entry)
  @share_out()
}

// The position of the booking that a step's number stands for.
pub fn Model.pick(self, n: u8) -> Int? {
  if @entries.is_empty() { none } else { n % @entries.size }
}

// Returns false if the booking has to be kept.
pub fn Model.cancel(edit self, i: Int) -> Bool {
  at = @entries[i].at
  if at <= @now < at + 24h * 31 { return false }
  _ = @entries.remove(i)
  if at > @now { @share_out() }
  true
}

// How a move is answered. A clear time and the losses are those of the calendar without the
// booking.
pub type Answer =
  | moved
  | sent
  | in_the_past
  | outside_hours(Moment)
  | reduced(Offered)
  | frozen(Moment)

pub data Offered { clear_time: Moment, included: Int, omitted: Int, losses: List<(Text, Int)> }

// Cancels the booking and books it again. If it's frozen, that has to keep everyone whom it
// includes, and it then gets back the list that it had.
pub fn Model.move(edit self, i: Int, at: Moment, accept_reduced: Bool) -> Answer {
  was = copy @entries[i]
  if was.at <= @now { return :sent }
  if at == was.at { return :moved }
  if at <= @now { return :in_the_past }

  var canceled = copy self
  expect canceled.cancel(i)
  wanted = Entry { id: was.id, list: was.list, at, priority: was.priority }
  if not @is_inside(at) { return :outside_hours(canceled.clear_time(wanted)) }

  var tried = copy canceled
  tried.book(wanted)
  last = canceled.entries.size
  keeps_all = persons.all(it => not was.gets.contains(it) or tried.entries[last].gets.contains(it))
  if was.is_frozen {
    if not keeps_all { return :frozen(canceled.clear_time(wanted)) }
    tried = copy canceled
    tried.book(Entry { ..was, at })
  }

  included = tried.entries[last].gets.size
  if included < was.list.size and not accept_reduced {
    return :reduced(Offered {
      clear_time: canceled.clear_time(wanted),
      included,
      omitted: was.list.size - included,
      losses: tried.losses_since(canceled),
    })
  }

  self = tried
  :moved
}

// Returns false if the limits have to be refused.
pub fn Model.set_limits(edit self, gap: Duration, limit: WeeklyLimit) -> Bool {
  var tried = Model { ..self, gap, limit }
  tried.share_out()
  if not tried.keeps_limits() { return false }
  self = tried
  true
}

// Returns the ids of the bookings that are in the way, if the hours have to be refused.
pub fn Model.set_hours(edit self, hours: Hours) -> List<Text> {
  tried = Model { ..self, hours }
  outside = @entries.filter(it => it.at > @now and not tried.is_inside(it.at))
  if outside.is_empty() { self = tried }
  outside.sorted_by(it => it.at).map(it => it.id)
}

pub fn Model.wait(edit self, length: Duration) {
  @now += length
  for edit entry in @entries {
    if entry.at <= @now { entry.is_frozen = true }
  }
}

pub fn Model.expect_recipients(self, entry: Entry, included: Text, omitted: [(Text, Reason)]) {
  expect included == entry.gets and omitted.map(it => it.0) == entry.reasons.keys()
  for (person, reason) in omitted {
    expect (entry.reasons.get(person) else panic("not omitted")).has(reason)

    // A frozen list's reasons were true when it froze, but their mailings may since be canceled.
    if entry.is_frozen { continue }
    times = @times_of(person)
    expect match reason {
      :too_close(other) => times.has(other)
      :full_week(start) => times.count(time => start <= time < start + week) >= @limit
    }
  }
}
