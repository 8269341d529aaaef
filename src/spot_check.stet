// Checks the gap and the weekly limit for a sample of a calendar's recipients, as it's saved. That
// catches what the proofs don't cover, such as a route that edits the rows by itself. Checking
// everyone would hold up other writers for seconds.
//
// It looks people up in its own way, and calls nothing that shares out recipients.
import ./audience { Audience }
import ./calendar { Booking }
import ./inbox { Limits }

const week = 24h * 7
const usual_lookups = 2_000

// A booking, and the people on its list.
pub data Booked { booking: Booking, audience: Frozen<Audience> }

fn Booked.at(self) -> Moment { @booking.mailing.send_at }

fn Booked.includes(self, person: Str) -> Bool {
  position = @audience.ids.partition_point(id => id < person)
  @audience.ids.get(position) is some(id) and id == person and @booking.outcome.includes(position)
}

// The sample is spread evenly over the unsent bookings' lists, and `seed` shifts it. It's everyone
// if that takes no more than `max_lookups`, at one for each person in each booking.
pub fn passes(all: [Booked], limits: Limits, seed: Int, max_lookups: Int = usual_lookups) -> Bool {
  require all.all(it => it.booking.outcome.size() == it.audience.size())

  unsent = all.filter(it => it.booking.status is not :sent)
  earliest = unsent.map(it => it.at()).min() else return true
  gap = 1m * limits.min_gap_minutes
  recent = all.filter(it => earliest - it.at() < max(gap, week))
  sample_size = max(max_lookups / recent.size, 1)
  stride = max(unsent.sum(it => it.audience.size()).ceil_div(sample_size), 1)

  var position = seed.floor_mod(stride)
  for booked in unsent {
    while position < booked.audience.size() {
      if booked.booking.outcome.includes(position) {
        person = booked.audience.ids[position]
        times = recent.filter_map(it => if it.includes(person) { it.at() } else { none })
        if not is_allowed(booked.at(), times, gap, limits.weekly_limit) { return false }
      }

      position += stride
    }

    position -= booked.audience.size()
  }

  true
}

// `times` has all of one person's mailings, including the one at `at`.
fn is_allowed(at: Moment, times: [Moment], gap: Duration, weekly_limit: Int) -> Bool {
  times.count(time => max(time - at, at - time) < gap) <= 1
    and times
      .filter(start => start <= at < start + week)
      .all(start => times.count(time => start <= time < start + week) <= weekly_limit)
}
