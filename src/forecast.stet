// What a booking would do, worked out without making it.
//
// Booking on a copy of the calendar shares out every list again, which is too slow to do for each
// suggestion. But only the people on the new list can be affected, and only in the bookings that
// rank behind it. So this gives those bookings their turns again, for one person at a time.
part of calendar

// The booking with this id would lose that many of the recipients that it has now.
pub data Loss { booking: Text, recipients: Int }

pub data Forecast { included: Int, omitted: Int, losses: List<Loss> }

// A person is on the list of the booking at this place among those behind, and may now be getting
// it.
data Turn { place: u16, is_included: Bool }

// What booking that list would do at each of these times.
pub fn Calendar.forecasts(
  self,
  list_id: Text,
  priority: Priority,
  times: [Moment],
) -> List<Forecast> {
  ranking = @ranking()
  split = ranking.find_where(id => @booking(id).yields_to(priority)) else ranking.size
  (ahead, behind) = (ranking[..split], ranking[split..])
  found = @inboxes_of(list_id, ahead)
  turns = @turns_of(list_id, behind)
  times.map(at => @forecast(found, turns, behind, at))
}

// Whether a new booking with that priority would outrank it.
fn Booking.yields_to(self, priority: Priority) -> Bool {
  @status is :open and @mailing.priority < priority
}

// Each person on that list's turns among those bookings, in order.
fn Calendar.turns_of(self, list_id: Text, among: [Text]) -> List<List<Turn>> {
  // The list goes first, so that its people have the lowest numbers.
  list_ids = [list_id] + among.map(id => @booking(id).mailing.list_id)
  people = People.of(list_ids, @lists)
  var turns = List.filled(people.on(list_id).size, List<Turn>())
  for place, id in among {
    booking = @booking(id)
    for position, person in people.on(booking.mailing.list_id) {
      if person < turns.size {
        turns[person].push(Turn {
          place: u16(place),
          is_included: booking.outcome.includes(position),
        })
      }
    }
  }

  turns
}

// `found` has each person's mail from the bookings ahead.
fn Calendar.forecast(
  self,
  found: [Inbox],
  turns: [List<Turn>],
  behind: [Text],
  at: Moment,
) -> Forecast {
  send_times = behind.map(id => @booking(id).mailing.send_at)
  var omitted = 0, lost = List.filled(behind.size, 0)
  for person in 0..found.size {
    var inbox = copy found[person]
    if inbox.admit(@limits, at) is not none { omitted += 1 }
    for turn in turns[person] {
      is_left_out = inbox.admit(@limits, send_times[turn.place]) is not none
      if is_left_out and turn.is_included { lost[turn.place] += 1 }
    }
  }

  losses = List.filled_by(behind.size, i => Loss { booking: behind[i], recipients: lost[i] })
  Forecast {
    included: found.size - omitted,
    omitted,
    losses: losses.filter(it => it.recipients > 0),
  }
}
