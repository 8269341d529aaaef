// What a calendar promises, in the terms of its claims. They speak of people by their identifiers,
// and don't use the code's numbering or ranking.
part of calendar

// Every change to a calendar keeps this true.
pub spec fn Calendar.is_sound(self) -> Bool {
  @keeps_limits() and @keeps_hours() and @is_fair() and @has_no_ties()
}

// What holds once the recipients have been shared out, whatever they were before.
pub spec fn Calendar.is_shared_out(self) -> Bool {
  @keeps_limits() and @is_fair() and @blames_gap_first()
}

// Whether that booking includes this person.
pub spec fn Calendar.reaches(self, id: Text, person: Text) -> Bool {
  @bookings.get(id) is some(booking)
    and @lists.get(booking.mailing.list_id) is some(audience)
    and any position, listed in audience.ids {
      listed == person and is_included(booking.outcome, position)
    }
}

pub spec fn Calendar.time_of(self, id: Text) -> Moment {
  @bookings.get(id)?.mailing.send_at else Moment.epoch()
}

pub spec fn Calendar.is_unsent(self, id: Text) -> Bool {
  @bookings.get(id) is some(booking) and booking.status is not :sent
}

pub spec fn Calendar.is_open(self, id: Text) -> Bool {
  @bookings.get(id) is some(booking) and booking.status is :open
}

pub spec fn Calendar.ids(self) -> [Text] { @bookings.entry_list().map(it => it.key) }

// The times at which this person gets mail from those bookings.
pub spec fn Calendar.mail(self, among: [Text], person: Text) -> [Moment] {
  among.filter(id => @reaches(id, person)).map(id => @time_of(id))
}

// No unsent mailing is too close to another that one of its recipients gets, or is in a week that
// takes them over the limit. Two that have gone may be, if the limits were looser then.
pub spec fn Calendar.keeps_limits(self) -> Bool {
  every id, booking in @bookings {
    every person: Text {
      if booking.status is not :sent and @reaches(id, person) { @is_within_limits(id, person) }
    }
  }
}

pub spec fn Calendar.is_within_limits(self, id: Text, person: Text) -> Bool {
  (every other: Text {
    if other != id and @reaches(other, person) {
      not are_too_close(@time_of(other), @time_of(id), @limits)
    }
  })
    and every start: Moment {
      if is_in_week(@time_of(id), start) {
        count_in_week(@mail(@ids(), person), start) <= @limits.weekly_limit
      }
    }
}

// No unsent booking is outside the sending hours.
pub spec fn Calendar.keeps_hours(self) -> Bool {
  every _, booking in @bookings { not is_left_outside(booking, @hours) }
}

pub spec fn is_left_outside(booking: Booking, hours: Hours) -> Bool {
  booking.status is not :sent and not is_inside(hours, booking.mailing.send_at)
}

// Whether `a` keeps a recipient that the two contest.
pub spec fn outranks(a: Booking, b: Booking) -> Bool {
  if a.status != b.status { return a.status is :sent or b.status is :open }
  if a.mailing.priority != b.mailing.priority { return a.mailing.priority > b.mailing.priority }
  a.number < b.number
}

pub spec fn Calendar.is_ahead(self, id: Text, other: Text) -> Bool {
  @bookings.get(id) is some(a) and @bookings.get(other) is some(b) and outranks(a, b)
}

pub spec fn Calendar.has_no_ties(self) -> Bool {
  every id, a in @bookings {
    every other, b in @bookings { id == other or a.number != b.number }
  }
}

// The other bookings that this one may lose a recipient to.
pub spec fn Calendar.rivals(self, id: Text) -> [Text] {
  @ids().filter(other => other != id and not @is_ahead(id, other))
}

// An open booking leaves someone out only because of what they get from its rivals, and so never
// for a lower priority that's still open.
pub spec fn Calendar.is_fair(self) -> Bool {
  every id, booking in @bookings {
    if booking.status is :open { @has_true_reasons(id, booking) }
  }
}

// It has a verdict for everyone on its list, and each reason is true of its rivals' mail.
pub spec fn Calendar.has_true_reasons(self, id: Text, booking: Booking) -> Bool {
  @lists.get(booking.mailing.list_id) is some(audience)
    and booking.outcome.size() == audience.ids.size
    and every position, person in audience.ids {
      if booking.outcome.verdict(position) is some(reason) {
        is_true_reason(reason, @mail(@rivals(id), person), @limits, booking.mailing.send_at)
      }
    }
}

pub spec fn Calendar.blames_gap_first(self) -> Bool {
  every id, booking in @bookings {
    if booking.status is :open { @has_gap_first(id, booking) }
  }
}

// It blames the weekly limit only if no booking that outranks it is too close for that person.
pub spec fn Calendar.has_gap_first(self, id: Text, booking: Booking) -> Bool {
  audience = @lists.get(booking.mailing.list_id) else return false
  booking.outcome.size() == audience.ids.size and every position, person in audience.ids {
    booking.outcome.verdict(position) is not some(:full_week(_)) or every other: Text {
      if @is_ahead(other, id) and @reaches(other, person) {
        not are_too_close(@time_of(other), booking.mailing.send_at, @limits)
      }
    }
  }
}

// Everyone on that list has room for a mailing at this time, beside every booking of any priority.
pub spec fn Calendar.is_clear(self, list_id: Text, at: Moment) -> Bool {
  audience = @lists.get(list_id) else return false
  every person in audience.ids { has_room(@mail(@ids(), person), @limits, at) }
}

pub spec fn Calendar.is_listed(self, id: Text, person: Text) -> Bool {
  @bookings.get(id) is some(booking)
    and @lists.get(booking.mailing.list_id) is some(audience)
    and any listed in audience.ids { listed == person }
}

// The new booking reaches its whole list, and each other one just the people that it did before.
pub spec fn Calendar.costs_nothing(self, before: Calendar, new: Text) -> Bool {
  every id: Text {
    every person: Text {
      @reaches(id, person)
        == if id == new { @is_listed(id, person) } else { before.reaches(id, person) }
    }
  }
}

// The new booking leaves this person out, or has cost them a mailing that they had before.
pub spec fn Calendar.affects(self, before: Calendar, new: Text, person: Text) -> Bool {
  (@is_listed(new, person) and not @reaches(new, person))
    or any id: Text { @has_lost(before, id, person) }
}

pub spec fn Calendar.has_lost(self, before: Calendar, id: Text, person: Text) -> Bool {
  before.reaches(id, person) and not @reaches(id, person)
}

pub spec fn Calendar.count_lost(self, before: Calendar, id: Text, people: [Identifier]) -> Int {
  people.count(person => @has_lost(before, id, person))
}

// Booking this mailing, under any id and name, does what the forecast says.
pub spec fn Calendar.foretells(self, forecast: Forecast, mailing: Mailing) -> Bool {
  every after: Calendar {
    every new: Text {
      if after.is_next(self, new, mailing) { after.bears_out(forecast, self, new, mailing.list_id) }
    }
  }
}

// The forecast has the number on that list whom the new booking includes and leaves out, and each
// booking that has lost any of them, with how many.
pub spec fn Calendar.bears_out(
  self,
  forecast: Forecast,
  before: Calendar,
  new: Text,
  list_id: Text,
) -> Bool {
  audience = @lists.get(list_id) else return false
  forecast.included == audience.ids.count(person => @reaches(new, person))
    and forecast.omitted == audience.ids.count(person => not @reaches(new, person))
    and (every loss in forecast.losses {
      loss.recipients > 0 and loss.recipients == @count_lost(before, loss.booking, audience.ids)
    })
    and every id: Text {
      @count_lost(before, id, audience.ids) == 0
        or any loss in forecast.losses { loss.booking == id }
    }
}

// It's what booking this mailing makes of the sound calendar `before`, as `book` claims.
pub spec fn Calendar.is_next(self, before: Calendar, new: Text, mailing: Mailing) -> Bool {
  booking = @bookings.get(new) else return false
  @is_sound()
    and before.is_sound()
    and @has_added(before, new)
    and booking.mailing == mailing
    and every _, earlier in before.bookings { earlier.number < booking.number }
}

// How many people on that list it affects.
pub spec fn Calendar.count_affected(self, before: Calendar, new: Text, list_id: Text) -> Int {
  audience = @lists.get(list_id) else return 0
  audience.ids.count(person => @affects(before, new, person))
}

// How many people on that list have no room for a mailing at this time, beside every booking.
pub spec fn Calendar.count_crowded(self, list_id: Text, at: Moment) -> Int {
  audience = @lists.get(list_id) else return 0
  audience.ids.count(person => not has_room(@mail(@ids(), person), @limits, at))
}

// It has the same time, limits, hours and lists.
pub spec fn Calendar.has_setting_of(self, other: Calendar) -> Bool {
  @now == other.now
    and @limits == other.limits
    and @hours == other.hours
    and identical(@lists, other.lists)
}

// Apart from that one, it has the same bookings as `before`, and the same frozen and sent lists.
pub spec fn Calendar.keeps_bookings(self, before: Calendar, except: Text?) -> Bool {
  every id: Text {
    except == some(id) or match (before.bookings.get(id), @bookings.get(id)) {
      (some(was), some(booking)) => is_kept(was, booking)
      (none, none) => true
      else => false
    }
  }
}

pub spec fn is_kept(was: Booking, booking: Booking) -> Bool {
  booking.name == was.name
    and booking.team == was.team
    and booking.mailing == was.mailing
    and booking.number == was.number
    and booking.status == was.status
    and (was.status is :open or identical(booking.outcome, was.outcome))
}

// All that differs from `before` is who gets the open bookings.
pub spec fn Calendar.is_reshared(self, before: Calendar) -> Bool {
  @has_setting_of(before) and @keeps_bookings(before, except: none)
}

// All that differs from `before` is one new open booking, and who gets the other open ones.
pub spec fn Calendar.has_added(self, before: Calendar, new: Text) -> Bool {
  @has_setting_of(before)
    and @keeps_bookings(before, except: new)
    and not before.bookings.has(new)
    and @is_open(new)
}

// All that differs from `before` is that booking's time and number, and who gets the open bookings.
pub spec fn Calendar.has_moved(self, before: Calendar, id: Text, send_at: Moment) -> Bool {
  was = before.bookings.get(id) else return false
  booking = @bookings.get(id) else return false
  mailing = Mailing { ..was.mailing, send_at }
  @has_setting_of(before)
    and @keeps_bookings(before, except: id)
    and is_kept(Booking { ..was, mailing, number: booking.number }, booking)
}

// It's a sound calendar that has all of `before` but that booking.
pub spec fn Calendar.has_canceled(self, before: Calendar, id: Text) -> Bool {
  @is_sound()
    and @has_setting_of(before)
    and @keeps_bookings(before, except: id)
    and not @bookings.has(id)
}

// At equal priority, it comes after every other booking.
pub spec fn Calendar.is_last(self, id: Text) -> Bool {
  booking = @bookings.get(id) else return false
  every other, it in @bookings { other == id or it.number < booking.number }
}

pub spec fn Calendar.leaves_nobody_out(self, id: Text) -> Bool {
  booking = @bookings.get(id) else return false
  every position in 0..booking.outcome.size() { is_included(booking.outcome, position) }
}

// Since `before`, bookings have only been frozen, sent, or forgotten once they were long gone.
pub spec fn Calendar.follows(self, before: Calendar) -> Bool {
  @limits == before.limits and @hours == before.hours and every id: Text {
    match (before.bookings.get(id), @bookings.get(id)) {
      (some(was), some(booking)) => Int(booking.status) <= Int(was.status)
        and booking.mailing == was.mailing
        and booking.number == was.number
        and booking.outcome == was.outcome
        and @lists.get(was.mailing.list_id) == before.lists.get(was.mailing.list_id)
      (some(was), none) => @is_long_gone(was)
      (none, now) => now is none
    }
  }
}

// It's too old to count against any mailing that's still to be sent.
pub spec fn Calendar.is_long_gone(self, booking: Booking) -> Bool {
  booking.mailing.send_at <= @now and not is_near(booking.mailing.send_at, @now, @limits)
}

// It has those limits, hours and bookings, and the same lists for them.
pub spec fn Calendar.is_made_of(
  self,
  limits: Limits,
  hours: Hours,
  lists: Map<Text, Frozen<Audience>>,
  bookings: Map<Text, Booking>,
) -> Bool {
  @limits == limits
    and @hours == hours
    and (every id: Text { @bookings.get(id) == bookings.get(id) })
    and every _, it in @bookings {
      @lists.get(it.mailing.list_id) == lists.get(it.mailing.list_id)
    }
}
