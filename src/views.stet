// How bookings and their recipients look in JSON.
import json { Json }
import time { Timestamp }
import ./calendar { Booking, Status }
import ./outcome { Omission, Split }

const bangkok_offset = 7 * 60  // Thailand has no daylight saving time.

pub fn in_bangkok(moment: Moment) -> Text {
  Timestamp.of(moment).format_with_offset(bangkok_offset)
}

pub data BookingView is Json {
  id: Text,
  name: Text,
  team: Text?,
  list: Text,
  send_at: Text,
  priority: Int,
  status: Status,
  included: Int,
  omitted: Int,
}

pub fn of_booking(id: Str, booking: Booking, now: Moment) -> BookingView {
  BookingView {
    id,
    name: booking.name,
    team: booking.team,
    list: booking.mailing.list_id,
    send_at: in_bangkok(booking.mailing.send_at),
    priority: booking.mailing.priority,
    status: booking.status_at(now),
    included: booking.outcome.included(),
    omitted: booking.outcome.omitted(),
  }
}

type ReasonCode = minimum_gap | weekly_limit

data OmissionView is Json {
  id: Text,
  reason: ReasonCode,
  other_mailing_at: Text? = none,
  full_week_from: Text? = none,
}

pub data SplitView is Json { included: List<Text>, omitted: List<OmissionView> }

fn of_omission(omission: Omission) -> OmissionView {
  id = omission.id
  match omission.reason {
    :too_close(other) => OmissionView {
      id,
      reason: :minimum_gap,
      other_mailing_at: in_bangkok(other),
    }
    :full_week(start) => OmissionView {
      id,
      reason: :weekly_limit,
      full_week_from: in_bangkok(start),
    }
  }
}

pub fn of_split(split: Split) -> SplitView {
  SplitView {
    included: split.included.map(id => Text(id)),
    omitted: split.omitted.map(of_omission),
  }
}
