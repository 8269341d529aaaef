// Runs generated steps on a Calendar and on the model.
import ./audience { Audience, Identifier }
import ./calendar { Calendar, Mailing, Reduced, Refusal }
import ./costs
import ./hours
import ./model { Answer, Entry, Model, Offered, Span, Step, Suggested, WeeklyLimit }
import ./slots { Window }

fn book(edit plain: Model, edit calendar: Calendar, entry: Entry) {
  mailing = Mailing { list_id: entry.list, send_at: entry.at, priority: entry.priority }
  if entry.at <= plain.now {
    expect calendar.book(entry.id, "", none, mailing) fails :in_the_past
    return
  }

  if not plain.is_inside(entry.at) {
    clear_time = plain.clear_time(entry)
    expect calendar.book(entry.id, "", none, mailing) fails Refusal.outside_hours(clear_time)
    return
  }

  (before, earlier) = (copy calendar, copy plain)
  calendar.book(entry.id, "", none, mailing)
  plain.book(entry)

  offered = costs.compare(before, calendar, mailing)
  expect offered.clear_time == earlier.clear_time(entry)
  expect offered.losses.map(it => (it.booking, it.recipients)).sorted()
    == plain.losses_since(earlier)
}

fn move(edit calendar: Calendar, id: Str, at: Moment, accept_reduced: Bool) -> Answer {
  calendar.move(id, at, accept_reduced) catch failure {
    return match failure {
      Refusal(:sent) => :sent
      Refusal(:in_the_past) => :in_the_past
      Refusal(:outside_hours(clear_time)) => :outside_hours(clear_time)
      Refusal(:move_breaks_freeze(clear_time)) => :frozen(clear_time)
      Refusal(_) => panic("a move has no other refusal")
      Reduced(it) => {
        booking = it.trial.booking(id)
        offered = costs.compare(calendar.without(id), it.trial, booking.mailing)
        :reduced(Offered {
          clear_time: offered.clear_time,
          included: booking.outcome.included(),
          omitted: booking.outcome.omitted(),
          losses: offered.losses.map(loss => (loss.booking, loss.recipients)).sorted(),
        })
      }
    }
  }

  :moved
}

// This doesn't ask the model, which could make the same empty offer.
fn expect_holds(offered: Offered, take calendar: Calendar, id: Str, at: Moment) {
  expect move(edit calendar, id, at, accept_reduced: true) == :moved
  outcome = calendar.booking(id).outcome
  expect outcome.included() == offered.included and outcome.omitted() == offered.omitted
}

fn take_step(edit plain: Model, edit calendar: Calendar, step: Step, id: Text) {
  match step {
    :book(list, delay, early, priority) => {
      at = plain.now + delay.length() - early.by
      book(edit plain, edit calendar, Entry { id, list: model.list_name(list), at, priority })
    }
    :freeze(n) => if plain.pick(n) is some(i) {
      plain.entries[i].is_frozen = true
      calendar.freeze(plain.entries[i].id)
    }
    :cancel(n) => if plain.pick(n) is some(i) {
      canceled = plain.entries[i].id
      if plain.cancel(i) {
        calendar.remove(canceled)
      } else {
        expect calendar.remove(canceled) fails :still_counts
      }
    }
    :move(n, delay, early, accept_reduced) => if plain.pick(n) is some(i) {
      at = plain.now + delay.length() - early.by
      answer = move(edit calendar, plain.entries[i].id, at, accept_reduced)
      if answer is :reduced(offered) { expect_holds(offered, calendar, plain.entries[i].id, at) }
      expect answer == plain.move(i, at, accept_reduced)
    }
    :set_limits(gap, limit) => {
      limits = Model { ..plain, gap: gap.length(), limit }.limits()
      if plain.set_limits(gap.length(), limit) {
        calendar.set_limits(limits)
      } else {
        expect calendar.set_limits(limits) fails :limits_break_freeze(_)
      }
    }
    :set_hours(schedule) => {
      wanted = schedule.hours(plain.now)
      var outside = List<Text>()
      calendar.set_hours(wanted) catch :hours_leave_out(ids) { outside = ids }
      expect outside == plain.set_hours(wanted)
    }
    :wait(span) => {
      plain.wait(span.length())
      calendar =
        Calendar(plain.now, calendar.limits, calendar.hours, calendar.lists, calendar.bookings)
    }
  }
}

fn expect_same(plain: Model, calendar: Calendar) {
  plain.expect_sound()
  expect calendar.bookings.size == plain.entries.size
  for entry in plain.entries {
    expect calendar.booking(entry.id).mailing.send_at == entry.at
    expect (calendar.booking(entry.id).status is not :open) == entry.is_frozen
    audience = calendar.lists.get(entry.list) else panic("no list")
    split = calendar.booking(entry.id).outcome.split(audience)
    omitted = split.omitted.map(it => (Text(it.id), it.reason))
    plain.expect_recipients(entry, split.included.join(""), omitted)
  }
}

fn run(gap: Span, limit: WeeklyLimit, steps: [Step]) -> (Model, Calendar) {
  audiences = Map.of(List.filled_by(31, i => model.list_name(i + 1)), list => {
    (copy list, Frozen.of(Audience.of(list.char_list().map(letter => Identifier("{letter}")))))
  })

  var plain = Model { now: Moment.epoch(), gap: gap.length(), limit }
  var calendar = Calendar(plain.now, plain.limits(), hours.always, audiences, Map())
  for i, step in steps {
    take_step(edit plain, edit calendar, step, "{i}")
    expect_same(plain, calendar)
  }

  (plain, calendar)
}

type Steps = List<Step> where it.size <= 40

test "a calendar agrees with a plain model" (gap: Span, limit: WeeklyLimit, steps: Steps) {
  _ = run(gap, limit, steps)
}

test "a crowded calendar agrees with a plain model" {
  _ = run(:days(1), 3, model.crowded_steps(each(0..60), 50))
}

test "a crowded calendar with sending hours agrees with a plain model" {
  _ = run(:days(1), 3, model.crowded_steps_with_hours(each(0..40), 50))
}

test "a crowded calendar whose bookings move agrees with a plain model" {
  set_time_limit(120s)
  _ = run(:days(1), 3, model.crowded_steps_with_moves(each(0..100), 50))
}

test "a crowded calendar's suggestions agree with booking each time on a plain model" {
  set_time_limit(120s)
  seed = each(0..40)
  steps = if seed % 2 == 0 {
    model.crowded_steps(seed, 30)
  } else {
    model.crowded_steps_with_hours(seed, 30)
  }

  (plain, calendar) = run(:days(1), 3, steps)
  (list, priority) = (model.list_name(31 - seed % 7), 1 + seed % 5)
  window = Window { from: plain.now - 50m, before: plain.now + 24h * 7 }
  found = costs.suggest(calendar, list, priority, window).map(it => Suggested {
    at: it.slot.send_at,
    affected: it.slot.affected,
    included: it.forecast.included,
    omitted: it.forecast.omitted,
    losses: it.forecast.losses.map(loss => (loss.booking, loss.recipients)).sorted(),
  })

  wanted = Entry { id: "new", list, at: plain.now, priority }
  expect found == plain.suggestions(wanted, window.from, window.before)
}
