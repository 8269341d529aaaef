// Which times are considered for a suggestion, and which of them are the best.
import ./hours { Hours, day_of, is_inside, local_day }

const max_suggestions = 5

// `affected` people would be left out of a mailing at that time, or lose another to it.
pub data Slot { send_at: Moment, affected: Int }

pub data Window { from: Moment, before: Moment }

// Bangkok is a whole number of hours from UTC, so their quarter hours are the same.
pub fn Window.times(self, hours: Hours, now: Moment) -> List<Moment> {
  claim result.is_sorted()
  claim every at: Moment { result.has(at) == @considers(at, hours, now) }

  var times = List<Moment>()
  for n in next_quarter(@from)..next_quarter(@before) {
    invariant every at: Moment {
      times.has(at) == (@considers(at, hours, now) and at.micros() < n * quarter_micros)
    }

    at = Moment.epoch() + 15m * n
    if at > now and hours.has(at) { times.push(at) }
  }

  times
}

// The number of the first quarter hour from this time on, counted from 1970.
fn next_quarter(at: Moment) -> Int { at.micros().ceil_div(15m.micros()) }

// The best slot of each of the best days, from the best down.
pub fn pick_best(slots: [Slot]) -> List<Slot> {
  claim every slot in result { slots.has(slot) }
  claim is_shortlist(result)
  claim every slot in slots { rules_out(result, slot.send_at, slot.affected) }

  var best = List<Slot>()
  ranked = slots.sorted_by(it => (it.affected, it.send_at))
  for done, slot in ranked {
    invariant is_shortlist(best) and every it in best { ranked[..done].has(it) }
    invariant every it in ranked[..done] { rules_out(best, it.send_at, it.affected) }

    is_new_day = best.all(it => day_of(it.send_at) != day_of(slot.send_at))
    if is_new_day and best.size < max_suggestions { best.push(slot) }
  }

  best
}

// The terms of the claims.

const quarter_micros = 15 * 60 * 1_000_000

pub spec fn Window.considers(self, at: Moment, hours: Hours, now: Moment) -> Bool {
  @from <= at < @before and at.micros() % quarter_micros == 0 and at > now and is_inside(hours, at)
}

pub spec fn is_as_good(slot: Slot, at: Moment, affected: Int) -> Bool {
  slot.affected < affected or (slot.affected == affected and slot.send_at <= at)
}

// It has at most five slots, on different days, from the best down.
pub spec fn is_shortlist(best: [Slot]) -> Bool {
  best.size <= 5 and every j in 0..best.size {
    every i in 0..j {
      is_as_good(best[i], best[j].send_at, best[j].affected)
        and local_day(best[i].send_at) != local_day(best[j].send_at)
    }
  }
}

// The shortlist has a slot that's as good on the same day, or is full of ones that are.
pub spec fn rules_out(best: [Slot], at: Moment, affected: Int) -> Bool {
  (any it in best {
    local_day(it.send_at) == local_day(at) and is_as_good(it, at, affected)
  }) or (best.size == 5 and every it in best { is_as_good(it, at, affected) })
}

test "a window has its start if that's a quarter hour in the future, and never its end" {
  start = Moment.epoch()
  window = Window { from: start, before: start + 30m }
  expect window.times(hours.always, now: start - 1us) == [start, start + 15m]
  expect window.times(hours.always, now: start) == [start + 15m]
  expect Window { from: start + 1us, before: start + 30m + 1us }.times(hours.always, now: start)
    == [start + 15m, start + 30m]
}

test "a day's best slot is chosen by Bangkok's day, and ties go to the earliest" {
  midnight = Moment.epoch() + 17h
  slots = [(-30, 2), (-15, 1), (0, 1), (15, 0), (30, 0)].map(((minutes, affected)) => {
    Slot { send_at: midnight + 1m * minutes, affected }
  })

  expect pick_best(slots.reversed()) == [slots[3], slots[1]]
}
