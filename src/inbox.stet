// The limits, as they apply to one person.
import json { Json }

const week = 168h
const max_gap_minutes = 31 * 24 * 60

// A mailing that's this far from another can't affect it, whatever the limits are.
pub const longest_reach = 1m * max_gap_minutes

pub type GapMinutes = Int where 0 <= it <= max_gap_minutes
pub type WeeklyLimit = Int where 1 <= it <= 100
pub data Limits is Json { min_gap_minutes: GapMinutes, weekly_limit: WeeklyLimit }

fn Limits.gap(self) -> Duration { 1m * @min_gap_minutes }

// Under these limits, a mailing that's this far from another can't affect it.
pub fn Limits.reach(self) -> Duration { max(@gap(), week) }

// Why a person can't have a mailing. Either they get another one at that time, or the week that
// starts then already has all that they may get.
pub type Reason = too_close(Moment) | full_week(Moment)

// The times of the mailings that one person gets.
pub type Inbox { pub readonly times: List<Moment> = [] }
  claim is_in_order(@times)

pub fn Inbox.new() -> Inbox { Inbox {} }

// Returns why one more mailing at this time would break the limits, or none if it wouldn't.
pub fn Inbox.obstacle(self, limits: Limits, at: Moment) -> Reason? {
  claim is_right_verdict(result, @times, limits, at)

  next = @times.partition_point(time => time <= at)
  if next > 0 and at - @times[next - 1] < limits.gap() { return :too_close(@times[next - 1]) }
  if next < @times.size and @times[next] - at < limits.gap() { return :too_close(@times[next]) }

  // Try each run of `limit` mailings that the new one would fall in, or right beside.
  limit = limits.weekly_limit
  for first in max(next - limit, 0)..min(next, @times.size - limit) + 1 {
    start = min(@times[first], at)
    if max(@times[first + limit - 1], at) - start < week { return :full_week(start) }
  }

  prove every start: Moment {
    if is_in_week(at, start) { count_in_week(@times, start) < limit }
  } by {
    full_week_has_a_run(@times, start, next, limit)
  }

  none
}

// The times between these two, and not at either. They're in microseconds, which don't clamp as
// Moments do.
pub data Span { after: Int, before: Int }

// The times at which one more mailing would break the limits. The spans may overlap.
pub fn Inbox.blocked_spans(self, limits: Limits) -> List<Span> {
  claim every at: Moment {
    has_room(@times, limits, at) == not any span in result { is_in_span(at, span) }
  }

  spans = @spans_near(1, limits.gap()) + @spans_near(limits.weekly_limit, week)
  prove every at: Moment {
    has_room(@times, limits, at) == not any span in spans { is_in_span(at, span) }
  } by {
    runs_tell_if_room(@times, limits, at)
  }

  spans
}

// For each run of `count` mailings, the times at which it and one more would fit in `length`.
fn Inbox.spans_near(self, count: WeeklyLimit, length: Duration) -> List<Span> {
  claim every at: Moment {
    (any span in result { is_in_span(at, span) }) == joins_a_run(@times, count, length.micros(), at)
  }

  var spans = List<Span>()
  for i in count - 1..@times.size {
    (first, last) = (@times[i + 1 - count], @times[i])
    if last - first < length {
      spans.push(Span {
        after: last.micros() - length.micros(),
        before: first.micros() + length.micros(),
      })
    }
  }

  spans
}

// Adds a mailing if the limits allow it, and otherwise returns why they don't.
pub fn Inbox.admit(edit self, limits: Limits, at: Moment) -> Reason? {
  claim is_right_verdict(result, old @times, limits, at)
  claim if result is none {
    is_permutation(@times, old @times + [at])
  } else {
    @times == old @times
  }

  // No week, wherever it starts, is taken over the limit. One that's already over gains nothing.
  claim every start: Moment {
    count_in_week(@times, start) <= max(limits.weekly_limit, count_in_week(old @times, start))
  }

  if @obstacle(limits, at) is some(reason) { return reason }
  @record(at)
  none
}

// Adds a mailing whatever the limits say, as for one that has already gone.
pub fn Inbox.record(edit self, at: Moment) {
  claim is_permutation(@times, old @times + [at])
  claim every start: Moment {
    count_in_week(@times, start) == count_in_week(old @times, start) + Int(is_in_week(at, start))
  }

  @times.insert(@times.partition_point(time => time <= at), at)
}

// A reason applies to every later time up to this one.
pub fn Reason.ends(self, limits: Limits) -> Moment {
  match self {
    :too_close(other) => other + limits.gap()
    :full_week(start) => start + week
  }
}

// The terms of the claims. They count time for themselves, and don't use the code's constants.

const week_micros = 7 * 24 * 3600 * 1_000_000

spec fn is_in_order(times: [Moment]) -> Bool {
  every i in 0..times.size {
    every j in i..times.size { times[i] <= times[j] }
  }
}

pub spec fn is_in_week(time: Moment, start: Moment) -> Bool {
  0 <= time.micros() - start.micros() < week_micros
}

pub spec fn is_in_span(time: Moment, span: Span) -> Bool {
  span.after < time.micros() < span.before
}

spec fn fit_in(length: Int, first: Moment, last: Moment, at: Moment) -> Bool {
  max(last, at).micros() - min(first, at).micros() < length
}

// Some `count` neighbors and this time all fit in `length`.
spec fn joins_a_run(times: [Moment], count: Int, length: Int, at: Moment) -> Bool {
  count >= 1
    and any j in count - 1..times.size { fit_in(length, times[j + 1 - count], times[j], at) }
}

pub spec fn count_in_week(times: [Moment], start: Moment) -> Int {
  times.count(time => is_in_week(time, start))
}

pub spec fn are_too_close(a: Moment, b: Moment, limits: Limits) -> Bool {
  (a.micros() - b.micros()).abs() < limits.min_gap_minutes * 60 * 1_000_000
}

pub spec fn keeps_gap(times: [Moment], limits: Limits, at: Moment) -> Bool {
  every time in times { not are_too_close(time, at, limits) }
}

pub spec fn has_room(times: [Moment], limits: Limits, at: Moment) -> Bool {
  keeps_gap(times, limits, at) and every start: Moment {
    if is_in_week(at, start) { count_in_week(times, start) < limits.weekly_limit }
  }
}

pub spec fn is_true_reason(reason: Reason, times: [Moment], limits: Limits, at: Moment) -> Bool {
  match reason {
    :too_close(other) => times.has(other) and are_too_close(other, at, limits)
    :full_week(start) =>
      is_in_week(at, start) and count_in_week(times, start) >= limits.weekly_limit
  }
}

// If both limits leave someone out, the reason has to be the gap.
pub spec fn is_right_verdict(
  verdict: Reason?,
  times: [Moment],
  limits: Limits,
  at: Moment,
) -> Bool {
  match verdict {
    none => has_room(times, limits, at)
    some(reason) => is_true_reason(reason, times, limits, at)
      and (reason is :too_close(_) or keeps_gap(times, limits, at))
  }
}

// Whether either mailing could count against the other.
pub spec fn is_near(a: Moment, b: Moment, limits: Limits) -> Bool {
  are_too_close(a, b, limits) or (a.micros() - b.micros()).abs() < week_micros
}

// Whatever stands in the way of a mailing at this time among `few` does among `many` too.
pub spec fn is_less_busy(few: [Moment], many: [Moment], limits: Limits, at: Moment) -> Bool {
  (every time in few {
    if are_too_close(time, at, limits) { many.has(time) }
  })
    and every start: Moment {
      if is_in_week(at, start) { count_in_week(few, start) <= count_in_week(many, start) }
    }
}

pub proof fn order_is_ignored(a: [Moment], b: [Moment], limits: Limits, at: Moment) {
  require is_permutation(a, b)
  claim has_room(a, limits, at) == has_room(b, limits, at)
  claim every verdict: Reason? {
    is_right_verdict(verdict, a, limits, at) == is_right_verdict(verdict, b, limits, at)
  }
}

pub proof fn either_may_come_first(times: [Moment], limits: Limits, a: Moment, b: Moment) {
  require has_room(times, limits, a), has_room(times + [a], limits, b)
  claim has_room(times + [b], limits, a)
}

// If a week holds `limit` of the times, some `limit` neighbors are in it, around any place in it.
proof fn full_week_has_a_run(times: [Moment], start: Moment, place: Int, limit: Int) {
  require is_in_order(times), 0 <= place <= times.size, limit >= 1
  claim if count_in_week(times, start) >= limit
      and (place == 0 or times[place - 1].micros() < start.micros() + week_micros)
      and (place == times.size or times[place] >= start) {
    any first in max(place - limit, 0)..min(place, times.size - limit) + 1 {
      is_in_week(times[first], start) and is_in_week(times[first + limit - 1], start)
    }
  }

  low = times.find_where(time => time >= start) else times.size
  high = times.find_where(time => time.micros() >= start.micros() + week_micros) else times.size

  // The week holds only times[low..high], so a run can be taken from there.
  prove low <= high
  prove count_in_week(times[..low], start) == 0 and count_in_week(times[high..], start) == 0
}

proof fn runs_tell_if_room(times: [Moment], limits: Limits, at: Moment) {
  require is_in_order(times)
  claim has_room(times, limits, at)
    == not (joins_a_run(times, 1, limits.min_gap_minutes * 60 * 1_000_000, at)
      or joins_a_run(times, limits.weekly_limit, week_micros, at))

  limit = limits.weekly_limit
  prove every j in limit - 1..times.size {
    if fit_in(week_micros, times[j + 1 - limit], times[j], at) { not has_room(times, limits, at) }
  } by {
    start = min(times[j + 1 - limit], at)
    prove count_in_week(times[j + 1 - limit..j + 1], start) == limit
    prove is_in_week(at, start) and count_in_week(times, start) >= limit
  }

  place = times.find_where(time => time > at) else times.size
  prove every start: Moment {
    if is_in_week(at, start) and count_in_week(times, start) >= limit {
      joins_a_run(times, limit, week_micros, at)
    }
  } by {
    full_week_has_a_run(times, start, place, limit)
  }
}
