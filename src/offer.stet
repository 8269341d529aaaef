// What a booking would cost, and when it would cost nothing.
import ./calendar { Calendar, Mailing }
import ./inbox { Inbox }
import ./inboxes
import ./outcome { Outcome }
import ./people { People }

// The booking with this id would lose that many of the recipients that it has now.
pub data Loss { booking: Text, recipients: Int }

pub data Offer { clear_time: Moment, losses: List<Loss> }

// `after` is the calendar `before`, once this mailing has been booked on it.
pub fn compare(before: Calendar, after: Calendar, mailing: Mailing) -> Offer {
  losses = before.ranking().filter_map(id => {
    recipients = count_lost(before.booking(id).outcome, after.booking(id).outcome)
    if recipients > 0 { Loss { booking: id, recipients } } else { none }
  })

  found = inboxes_of(before, mailing.list_id)
  Offer { clear_time: inbox.first_clear_time(found, before.limits, mailing.send_at), losses }
}

fn count_lost(before: Outcome, after: Outcome) -> Int {
  var lost = 0
  for position in 0..before.size() {
    if before.includes(position) and not after.includes(position) { lost += 1 }
  }

  lost
}

// What each person on that list gets, from bookings of any priority.
fn inboxes_of(calendar: Calendar, list_id: Text) -> List<Inbox> {
  bookings = calendar.ranking().map(id => copy calendar.booking(id))

  // The list goes first, so that its people have the lowest numbers.
  people = People.of([list_id] + bookings.map(it => it.mailing.list_id), calendar.lists)
  var found = List.filled(people.on(list_id).size, Inbox())
  for booking in bookings {
    on_list = people.on(booking.mailing.list_id)
    inboxes.record(edit found, on_list, booking.outcome, booking.mailing.send_at)
  }

  found
}
