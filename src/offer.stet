// What a booking would cost, and when it would cost nothing.
import ./calendar { Calendar, Mailing }
import ./outcome { Outcome }

// The booking with this id would lose that many of the recipients that it has now.
pub data Loss { booking: Text, recipients: Int }

pub data Offer { clear_time: Moment, losses: List<Loss> }

// `after` is the calendar `before`, once this mailing has been booked on it.
pub fn compare(before: Calendar, after: Calendar, mailing: Mailing) -> Offer {
  claim before.is_clear(mailing.list_id, result.clear_time)

  losses = before.ranking().filter_map(id => {
    recipients = count_lost(before.booking(id).outcome, after.booking(id).outcome)
    if recipients > 0 { Loss { booking: id, recipients } } else { none }
  })

  Offer { clear_time: before.clear_time(mailing.list_id, mailing.send_at), losses }
}

fn count_lost(before: Outcome, after: Outcome) -> Int {
  var lost = 0
  for position in 0..before.size() {
    if before.includes(position) and not after.includes(position) { lost += 1 }
  }

  lost
}
