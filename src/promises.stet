// What a calendar promises, in the terms of its claims. They speak of people by their identifiers,
// and don't use the code's numbering or ranking.
part of calendar

// Whether that booking includes this person.
pub spec fn Calendar.reaches(self, id: Text, person: Text) -> Bool {
  @bookings.get(id) is some(booking)
    and @lists.get(booking.mailing.list_id) is some(audience)
    and any position, listed in audience.ids {
      listed == person and is_included(booking.outcome, position)
    }
}

pub spec fn Calendar.time_of(self, id: Text) -> Moment {
  @bookings.get(id)?.mailing.send_at else Moment.epoch()
}

pub spec fn Calendar.ids(self) -> [Text] { @bookings.entry_list().map(it => it.key) }

// The times at which this person gets mail from those bookings.
pub spec fn Calendar.mail(self, among: [Text], person: Text) -> [Moment] {
  among.filter(id => @reaches(id, person)).map(id => @time_of(id))
}

// No unsent mailing is too close to another that one of its recipients gets, or is in a week that
// takes them over the limit. Two that have gone may be, if the limits were looser then.
pub spec fn Calendar.keeps_limits(self) -> Bool {
  every id, booking in @bookings {
    every person: Text {
      if booking.status is not :sent and @reaches(id, person) { @is_within_limits(id, person) }
    }
  }
}

pub spec fn Calendar.is_within_limits(self, id: Text, person: Text) -> Bool {
  (every other: Text {
    if other != id and @reaches(other, person) {
      not are_too_close(@time_of(other), @time_of(id), @limits)
    }
  })
    and every start: Moment {
      if is_in_week(@time_of(id), start) {
        count_in_week(@mail(@ids(), person), start) <= @limits.weekly_limit
      }
    }
}

// Whether `a` keeps a recipient that the two contest.
pub spec fn outranks(a: Booking, b: Booking) -> Bool {
  if a.status != b.status { return a.status is :sent or b.status is :open }
  if a.mailing.priority != b.mailing.priority { return a.mailing.priority > b.mailing.priority }
  a.number < b.number
}

// All that differs from `before` is who gets the open bookings.
pub spec fn Calendar.is_reshared(self, before: Calendar) -> Bool {
  @now == before.now
    and @limits == before.limits
    and identical(@lists, before.lists)
    and every id: Text {
      match (before.bookings.get(id), @bookings.get(id)) {
        (some(was), some(booking)) => is_kept(was, booking)
        (none, none) => true
        else => false
      }
    }
}

pub spec fn is_kept(was: Booking, booking: Booking) -> Bool {
  booking.mailing == was.mailing
    and booking.number == was.number
    and booking.status == was.status
    and (was.status is :open or identical(booking.outcome, was.outcome))
}
