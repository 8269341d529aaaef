// How bookings and their recipients look in JSON.
import json { Json }
import time { Timestamp }
import ./calendar { Booking, Calendar, Loss, Status }
import ./costs { Offer, Suggestion }
import ./hours { bangkok_offset }
import ./outcome { Omission, Split }

pub fn in_bangkok(moment: Moment) -> Text {
  Timestamp.of(moment).format_with_offset(bangkok_offset)
}

pub data BookingView is Json {
  id: Text,
  name: Text,
  team: Text?,
  list: Text,
  send_at: Text,
  priority: Int,
  status: Status,
  included: Int,
  omitted: Int,
}

pub fn of_booking(id: Str, booking: Booking, now: Moment) -> BookingView {
  BookingView {
    id,
    name: booking.name,
    team: booking.team,
    list: booking.mailing.list_id,
    send_at: in_bangkok(booking.mailing.send_at),
    priority: booking.mailing.priority,
    status: booking.status_at(now),
    included: booking.outcome.included(),
    omitted: booking.outcome.omitted(),
  }
}

type ReasonCode = minimum_gap | weekly_limit

data OmissionView is Json {
  id: Text,
  reason: ReasonCode,
  other_mailing_at: Text? = none,
  full_week_from: Text? = none,
}

pub data SplitView is Json { included: List<Text>, omitted: List<OmissionView> }

fn of_omission(omission: Omission) -> OmissionView {
  id = omission.id
  match omission.reason {
    :too_close(other) => OmissionView {
      id,
      reason: :minimum_gap,
      other_mailing_at: in_bangkok(other),
    }
    :full_week(start) => OmissionView {
      id,
      reason: :weekly_limit,
      full_week_from: in_bangkok(start),
    }
  }
}

pub fn of_split(split: Split) -> SplitView {
  SplitView {
    included: split.included.map(id => Text(id)),
    omitted: split.omitted.map(of_omission),
  }
}

data LossView is Json { booking: Text, name: Text, recipients: Int }

fn of_losses(calendar: Calendar, losses: [Loss]) -> List<LossView> {
  losses.map(it => LossView {
    booking: it.booking,
    name: calendar.booking(it.booking).name,
    recipients: it.recipients,
  })
}

pub data OfferView is Json {
  is_clear: Bool,
  clear_time: Text,
  included: Int,
  omitted: Int,
  takes_from: List<LossView>,
}

// `after` is the calendar `before` with the booking `id` added.
pub fn of_offer(before: Calendar, after: Calendar, id: Str) -> OfferView {
  booking = after.booking(id)
  Offer { clear_time, losses } = costs.compare(before, after, booking.mailing)
  OfferView {
    is_clear: clear_time == booking.mailing.send_at,
    clear_time: in_bangkok(clear_time),
    included: booking.outcome.included(),
    omitted: booking.outcome.omitted(),
    takes_from: of_losses(before, losses),
  }
}

pub data SuggestionView is Json {
  send_at: Text,
  affected: Int,
  included: Int,
  omitted: Int,
  takes_from: List<LossView>,
}

pub fn of_suggestion(calendar: Calendar, suggestion: Suggestion) -> SuggestionView {
  SuggestionView {
    send_at: in_bangkok(suggestion.slot.send_at),
    affected: suggestion.slot.affected,
    included: suggestion.forecast.included,
    omitted: suggestion.forecast.omitted,
    takes_from: of_losses(calendar, suggestion.forecast.losses),
  }
}
