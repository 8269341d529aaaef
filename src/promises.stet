// What a calendar promises, in the terms of its claims. They speak of people by their identifiers,
// and don't use the code's numbering or ranking.
part of calendar

// Whether that booking includes this person.
pub spec fn Calendar.reaches(self, id: Text, person: Text) -> Bool {
  @bookings.get(id) is some(booking)
    and @lists.get(booking.mailing.list_id) is some(audience)
    and any position, listed in audience.ids {
      listed == person and is_included(booking.outcome, position)
    }
}

pub spec fn Calendar.time_of(self, id: Text) -> Moment {
  @bookings.get(id)?.mailing.send_at else Moment.epoch()
}

pub spec fn Calendar.ids(self) -> [Text] { @bookings.entry_list().map(it => it.key) }

// The times at which this person gets mail from those bookings.
pub spec fn Calendar.mail(self, among: [Text], person: Text) -> [Moment] {
  among.filter(id => @reaches(id, person)).map(id => @time_of(id))
}

// No unsent mailing is too close to another that one of its recipients gets, or is in a week that
// takes them over the limit. Two that have gone may be, if the limits were looser then.
pub spec fn Calendar.keeps_limits(self) -> Bool {
  every id, booking in @bookings {
    every person: Text {
      if booking.status is not :sent and @reaches(id, person) { @is_within_limits(id, person) }
    }
  }
}

pub spec fn Calendar.is_within_limits(self, id: Text, person: Text) -> Bool {
  (every other: Text {
    if other != id and @reaches(other, person) {
      not are_too_close(@time_of(other), @time_of(id), @limits)
    }
  })
    and every start: Moment {
      if is_in_week(@time_of(id), start) {
        count_in_week(@mail(@ids(), person), start) <= @limits.weekly_limit
      }
    }
}

// Whether `a` keeps a recipient that the two contest.
pub spec fn outranks(a: Booking, b: Booking) -> Bool {
  if a.status != b.status { return a.status is :sent or b.status is :open }
  if a.mailing.priority != b.mailing.priority { return a.mailing.priority > b.mailing.priority }
  a.number < b.number
}

pub spec fn Calendar.is_ahead(self, id: Text, other: Text) -> Bool {
  @bookings.get(id) is some(a) and @bookings.get(other) is some(b) and outranks(a, b)
}

// The other bookings that this one may lose a recipient to.
pub spec fn Calendar.rivals(self, id: Text) -> [Text] {
  @ids().filter(other => other != id and not @is_ahead(id, other))
}

// An open booking has a verdict for everyone on its list. It leaves someone out only for a reason
// that's true of what they get from its rivals, and so never because of a lower priority that's
// open.
pub spec fn Calendar.is_fair(self) -> Bool {
  every id, booking in @bookings {
    if booking.status is :open {
      @lists.get(booking.mailing.list_id) is some(audience)
        and booking.outcome.size() == audience.ids.size
        and every position, person in audience.ids {
          if booking.outcome.verdict(position) is some(reason) {
            is_true_reason(reason, @mail(@rivals(id), person), @limits, booking.mailing.send_at)
          }
        }
    }
  }
}

// An open booking blames the weekly limit only if none that outranks it is too close.
pub spec fn Calendar.blames_gap_first(self) -> Bool {
  every id, booking in @bookings {
    if booking.status is :open and @lists.get(booking.mailing.list_id) is some(audience) {
      every position, person in audience.ids {
        if position < booking.outcome.size()
            and booking.outcome.verdict(position) is some(:full_week(_)) {
          every other: Text {
            if @is_ahead(other, id) and @reaches(other, person) {
              not are_too_close(@time_of(other), booking.mailing.send_at, @limits)
            }
          }
        }
      }
    }
  }
}

// All that differs from `before` is who gets the open bookings.
pub spec fn Calendar.is_reshared(self, before: Calendar) -> Bool {
  @now == before.now
    and @limits == before.limits
    and identical(@lists, before.lists)
    and every id: Text {
      match (before.bookings.get(id), @bookings.get(id)) {
        (some(was), some(booking)) => is_kept(was, booking)
        (none, none) => true
        else => false
      }
    }
}

pub spec fn is_kept(was: Booking, booking: Booking) -> Bool {
  booking.mailing == was.mailing
    and booking.number == was.number
    and booking.status == was.status
    and (was.status is :open or identical(booking.outcome, was.outcome))
}
