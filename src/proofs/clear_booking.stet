// Why a booking affects just the people who had no room for it, and so nobody at a clear time.
part of calendar

// It's `before` with one more open booking, and both are sound.
spec fn Calendar.is_booked_on(self, before: Calendar, new: Text) -> Bool {
  @is_sound() and before.is_sound() and @has_added(before, new)
}

// This person is on the new booking's list, and had no room for it.
spec fn Calendar.crowds(self, before: Calendar, new: Text, person: Text) -> Bool {
  @is_listed(new, person)
    and not has_room(before.mail(before.ids(), person), @limits, @time_of(new))
}

proof fn Calendar.has_room_beside_rivals(self, id: Text, person: Text) {
  require @keeps_limits(), @is_unsent(id), @reaches(id, person)
  claim has_room(@mail(@rivals(id), person), @limits, @time_of(id))
  claim every at: Moment {
    is_less_busy(@mail(@rivals(id), person) + [@time_of(id)], @mail(@ids(), person), @limits, at)
  }

  @has_each_id_once()
  @knows_rivals(id)
  @mail_with_one_more(@rivals(id), id, person)
  @mail_is_from_bookings(@rivals(id), person)
  prove @is_within_limits(id, person)
  prove every at: Moment {
    is_less_busy(@mail(@rivals(id) + [id], person), @mail(@ids(), person), @limits, at)
  } by {
    less_mail(self, @rivals(id) + [id], self, @ids(), person, at)
  }

  prove is_less_busy(
    @mail(@rivals(id) + [id], person),
    @mail(@ids(), person),
    @limits,
    @time_of(id),
  )
}

// Someone on an open booking's list gets it exactly if they have room beside its rivals.
proof fn Calendar.reaches_if_room(self, id: Text, person: Text) {
  require @is_sound(), @is_open(id)
  claim @reaches(id, person)
    == (@is_listed(id, person) and has_room(@mail(@rivals(id), person), @limits, @time_of(id)))

  booking = @bookings.get(id) else return
  prove @has_true_reasons(id, booking)
  if @reaches(id, person) { @has_room_beside_rivals(id, person) }
}

// By induction on rank: the booking's old rivals reach the person as they did, and the new one fits
// beside all of them.
proof fn Calendar.keeps_recipient(self, before: Calendar, new: Text, id: Text, person: Text) {
  require @is_booked_on(before, new), not @crowds(before, new, person), id != new
  claim @reaches(id, person) == before.reaches(id, person)
  decreases (
    if @is_open(id) { 6 - (@bookings.get(id)?.mailing.priority else 0) } else { 0 },
    (@bookings.get(id)?.number else 0) + (1 << 63),
  )

  if not @is_open(id) { return }
  (rivals, at) = (before.rivals(id), @time_of(id))
  @knows_rivals(id)
  before.knows_rivals(id)
  prove every rival in rivals { @reaches(rival, person) == before.reaches(rival, person) } by {
    prove @is_ahead(rival, id)
    @keeps_recipient(before, new, rival, person)
  }

  same_mail(self, before, rivals, person)
  @reaches_if_room(id, person)
  before.reaches_if_room(id, person)
  prove @is_listed(id, person) == before.is_listed(id, person)
  less_mail(self, rivals, self, @rivals(id), person, at)
  if before.reaches(id, person) {
    before.has_room_beside_rivals(id, person)
    @mail_with_one_more(rivals, new, person)
    less_mail(self, @rivals(id), self, rivals + [new], person, at)
    if @reaches(new, person) {
      prove has_room(before.mail(before.ids(), person), @limits, @time_of(new))
      prove has_room(before.mail(rivals, person) + [at], @limits, @time_of(new))
      inbox.either_may_come_first(before.mail(rivals, person), @limits, at, @time_of(new))
    }

    prove has_room(@mail(rivals + [new], person), @limits, at)
  }
}

proof fn Calendar.spares_the_uncrowded(self, before: Calendar, new: Text, person: Text) {
  require @is_booked_on(before, new), not @crowds(before, new, person)
  claim every id: Text {
    id == new or @reaches(id, person) == before.reaches(id, person)
  }

  claim @reaches(new, person) == @is_listed(new, person)

  prove every id: Text {
    id == new or @reaches(id, person) == before.reaches(id, person)
  } by {
    if id != new { @keeps_recipient(before, new, id, person) }
  }

  @knows_rivals(new)
  before.has_each_id_once()
  @reaches_if_room(new, person)
  less_mail(self, @rivals(new), before, before.ids(), person, @time_of(new))
}

proof fn Calendar.clear_booking_costs_nothing(self, before: Calendar, new: Text) {
  require @is_booked_on(before, new)
  require @bookings.get(new) is some(it) and before.is_clear(it.mailing.list_id, it.mailing.send_at)
  claim @costs_nothing(before, new)

  prove every id: Text {
    every person: Text {
      @reaches(id, person)
        == if id == new { @is_listed(id, person) } else { before.reaches(id, person) }
    }
  } by {
    @spares_the_uncrowded(before, new, person)
  }
}

// Someone who gets the new mailing and all their old ones is within the limits, so they had room.
proof fn Calendar.unaffected_had_room(self, before: Calendar, new: Text, person: Text) {
  require @is_booked_on(before, new), @reaches(new, person), not @affects(before, new, person)
  claim has_room(before.mail(before.ids(), person), @limits, @time_of(new))

  (others, at) = (before.ids(), @time_of(new))
  @has_each_id_once()
  before.has_each_id_once()
  prove @is_within_limits(new, person)
  @mail_with_one_more(others, new, person)
  @mail_is_from_bookings(others, person)
  less_mail(self, others + [new], self, @ids(), person, at)
  prove has_room(@mail(others, person), @limits, at)
  less_mail(before, others, self, others, person, at)
}

proof fn Calendar.affects_the_crowded(self, before: Calendar, new: Text, list_id: Text) {
  require @is_booked_on(before, new), @bookings.get(new)?.mailing.list_id == list_id
  claim @count_affected(before, new, list_id) == before.count_crowded(list_id, @time_of(new))
  claim every person: Text { @is_listed(new, person) or not @affects(before, new, person) }

  prove every person: Text {
    @affects(before, new, person) == @crowds(before, new, person)
  } by {
    if not @crowds(before, new, person) {
      @spares_the_uncrowded(before, new, person)
    } else if not @affects(before, new, person) {
      @unaffected_had_room(before, new, person)
    }
  }

  audience = @lists.get(list_id) else return
  count_same(
    audience.ids,
    person => @affects(before, new, person),
    person => not has_room(before.mail(before.ids(), person), before.limits, @time_of(new)),
  )
}
