// What a booking would cost, and when it would cost nothing.
import ./calendar { Calendar, Mailing, Priority }
import ./hours { is_inside }
import ./outcome { Outcome }
import ./slots { Slot, Window }

// The booking with this id would lose that many of the recipients that it has now.
pub data Loss { booking: Text, recipients: Int }

pub data Offer { clear_time: Moment, losses: List<Loss> }

// `after` is the calendar `before`, once this mailing has been booked on it.
pub fn compare(before: Calendar, after: Calendar, mailing: Mailing) -> Offer {
  claim before.is_clear(mailing.list_id, result.clear_time)
  claim is_inside(before.hours, result.clear_time)

  Offer {
    clear_time: before.clear_time(mailing.list_id, mailing.send_at),
    losses: losses_between(before, after),
  }
}

// One of the best times for a mailing, and what booking it would do.
pub data Suggestion { slot: Slot, included: Int, omitted: Int, losses: List<Loss> }

pub fn suggest(
  calendar: Calendar,
  list_id: Text,
  priority: Priority,
  window: Window,
) -> List<Suggestion> {
  calendar.best_times(list_id, window).map(slot => try_out(calendar, list_id, priority, slot))
}

// Books on a copy of the calendar, unless the time is clear, and so is known to cost nothing.
fn try_out(before: Calendar, list_id: Text, priority: Priority, slot: Slot) -> Suggestion {
  if slot.affected == 0 {
    audience = before.lists.get(list_id) else panic("an unknown list has no best times")
    return Suggestion { slot, included: audience.size(), omitted: 0, losses: [] }
  }

  var after = copy before
  after.book("trial", "", none, Mailing { list_id, send_at: slot.send_at, priority }) catch _ {
    panic("a best time can be booked")
  }

  outcome = after.booking("trial").outcome
  Suggestion {
    slot,
    included: outcome.included(),
    omitted: outcome.omitted(),
    losses: losses_between(before, after),
  }
}

fn losses_between(before: Calendar, after: Calendar) -> List<Loss> {
  before.ranking().filter_map(id => {
    recipients = count_lost(before.booking(id).outcome, after.booking(id).outcome)
    if recipients > 0 { Loss { booking: id, recipients } } else { none }
  })
}

fn count_lost(before: Outcome, after: Outcome) -> Int {
  var lost = 0
  for position in 0..before.size() {
    if before.includes(position) and not after.includes(position) { lost += 1 }
  }

  lost
}
