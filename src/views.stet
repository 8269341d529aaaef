// How bookings and their recipients look in JSON.
import json { Json }
import time { Timestamp }
import ./calendar { Booking, Status }

const bangkok_offset = 7 * 60  // Thailand has no daylight saving time.

pub fn in_bangkok(moment: Moment) -> Text {
  Timestamp.of(moment).format_with_offset(bangkok_offset)
}

pub data BookingView is Json {
  id: Text,
  name: Text,
  team: Text?,
  list: Text,
  send_at: Text,
  priority: Int,
  status: Status,
  included: Int,
  omitted: Int,
}

pub fn of_booking(id: Str, booking: Booking, now: Moment) -> BookingView {
  BookingView {
    id,
    name: booking.name,
    team: booking.team,
    list: booking.mailing.list_id,
    send_at: in_bangkok(booking.mailing.send_at),
    priority: booking.mailing.priority,
    status: booking.status_at(now),
    included: booking.outcome.included(),
    omitted: booking.outcome.omitted(),
  }
}
