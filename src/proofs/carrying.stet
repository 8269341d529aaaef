// Why a calendar stays sound through the changes that don't share out its recipients again.
part of calendar

pub proof fn Calendar.stays_sound(self, before: Calendar) {
  require @follows(before), before.is_sound()
  claim @is_sound()

  @has_each_id_once()
  before.has_each_id_once()

  prove every id, booking in @bookings {
    every person: Text {
      if booking.status is not :sent and @reaches(id, person) { @is_within_limits(id, person) }
    }
  } by {
    prove before.is_within_limits(id, person)
    less_mail(self, @ids(), before, before.ids(), person, @time_of(id))
  }

  prove every id, booking in @bookings {
    if booking.status is :open { @has_true_reasons(id, booking) }
  } by {
    @reasons_stay_true(before, id)
  }
}

proof fn Calendar.reasons_stay_true(self, before: Calendar, id: Text) {
  require @follows(before), before.is_fair()
  claim if @bookings.get(id) is some(booking) and booking.status is :open {
    @has_true_reasons(id, booking)
  }

  booking = @bookings.get(id) else return
  was = before.bookings.get(id) else return
  if booking.status is not :open { return }
  prove before.has_true_reasons(id, was)
  @knows_rivals(id)
  before.knows_rivals(id)
  at = booking.mailing.send_at
  prove every person: Text {
    is_less_busy(before.mail(before.rivals(id), person), @mail(@rivals(id), person), @limits, at)
  } by {
    less_mail(before, before.rivals(id), self, @rivals(id), person, at)
  }
}
