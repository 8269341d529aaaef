// Why booking at a clear time changes nobody else's recipients.
part of calendar

// It's `before` with one more open booking, made at a clear time, and both are sound.
spec fn Calendar.is_booked_clear(self, before: Calendar, new: Text) -> Bool {
  booking = @bookings.get(new) else return false
  @is_sound()
    and before.is_sound()
    and @has_added(before, new)
    and before.is_clear(booking.mailing.list_id, booking.mailing.send_at)
}

proof fn Calendar.has_room_beside_rivals(self, id: Text, person: Text) {
  require @keeps_limits(), @is_unsent(id), @reaches(id, person)
  claim has_room(@mail(@rivals(id), person), @limits, @time_of(id))
  claim every at: Moment {
    is_less_busy(@mail(@rivals(id), person) + [@time_of(id)], @mail(@ids(), person), @limits, at)
  }

  @has_each_id_once()
  @knows_rivals(id)
  @mail_with_one_more(@rivals(id), id, person)
  @mail_is_from_bookings(@rivals(id), person)
  prove @is_within_limits(id, person)
  prove every at: Moment {
    is_less_busy(@mail(@rivals(id) + [id], person), @mail(@ids(), person), @limits, at)
  } by {
    less_mail(self, @rivals(id) + [id], self, @ids(), person, at)
  }

  prove is_less_busy(
    @mail(@rivals(id) + [id], person),
    @mail(@ids(), person),
    @limits,
    @time_of(id),
  )
}

// Someone on an open booking's list gets it exactly if they have room beside its rivals.
proof fn Calendar.reaches_if_room(self, id: Text, person: Text) {
  require @is_sound(), @is_open(id)
  claim @reaches(id, person)
    == (@is_listed(id, person) and has_room(@mail(@rivals(id), person), @limits, @time_of(id)))

  booking = @bookings.get(id) else return
  prove @has_true_reasons(id, booking)
  if @reaches(id, person) { @has_room_beside_rivals(id, person) }
}

spec fn Calendar.is_open(self, id: Text) -> Bool {
  @bookings.get(id) is some(booking) and booking.status is :open
}

// By induction on rank: the booking's old rivals reach the person as they did, and the new one fits
// beside all of them.
proof fn Calendar.keeps_recipient(self, before: Calendar, new: Text, id: Text, person: Text) {
  require @is_booked_clear(before, new), id != new
  claim @reaches(id, person) == before.reaches(id, person)
  decreases (
    if @is_open(id) { 6 - (@bookings.get(id)?.mailing.priority else 0) } else { 0 },
    (@bookings.get(id)?.number else 0) + (1 << 63),
  )

  if not @is_open(id) { return }
  (rivals, at) = (before.rivals(id), @time_of(id))
  @knows_rivals(id)
  before.knows_rivals(id)
  prove every rival in rivals { @reaches(rival, person) == before.reaches(rival, person) } by {
    prove @is_ahead(rival, id)
    @keeps_recipient(before, new, rival, person)
  }

  same_mail(self, before, rivals, person)
  @reaches_if_room(id, person)
  before.reaches_if_room(id, person)
  prove @is_listed(id, person) == before.is_listed(id, person)
  less_mail(self, rivals, self, @rivals(id), person, at)
  if before.reaches(id, person) {
    before.has_room_beside_rivals(id, person)
    @mail_with_one_more(rivals, new, person)
    less_mail(self, @rivals(id), self, rivals + [new], person, at)
    if @reaches(new, person) {
      prove has_room(before.mail(before.ids(), person), @limits, @time_of(new))
      prove has_room(before.mail(rivals, person) + [at], @limits, @time_of(new))
      inbox.either_may_come_first(before.mail(rivals, person), @limits, at, @time_of(new))
    }

    prove has_room(@mail(rivals + [new], person), @limits, at)
  }
}

proof fn Calendar.clear_booking_costs_nothing(self, before: Calendar, new: Text) {
  require @is_booked_clear(before, new)
  claim @costs_nothing(before, new)

  prove every id: Text {
    every person: Text {
      id == new or @reaches(id, person) == before.reaches(id, person)
    }
  } by {
    if id != new { @keeps_recipient(before, new, id, person) }
  }

  @knows_rivals(new)
  before.has_each_id_once()
  prove every person: Text {
    if @is_listed(new, person) { @reaches(new, person) }
  } by {
    @reaches_if_room(new, person)
    less_mail(self, @rivals(new), before, before.ids(), person, @time_of(new))
  }
}
