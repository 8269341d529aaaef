// What a booking would do, worked out without making it.
//
// Booking on a copy of the calendar shares out every list again, which is too slow to do for each
// suggestion. But only the people on the new list can be affected, and only in the bookings that
// rank behind it. So this gives those bookings their turns again, for one person at a time.
part of calendar

// The booking with this id would lose that many of the recipients that it has now.
pub data Loss { booking: Text, recipients: Int }

pub data Forecast { included: Int, omitted: Int, losses: List<Loss> }

// A person is on the list of the booking at this place among those behind, and may now be getting
// it.
data Turn { place: u16, is_included: Bool }

// What booking that list would do at each of these times.
pub fn Calendar.forecasts(
  self,
  list_id: Text,
  priority: Priority,
  times: [Moment],
) -> List<Forecast> {
  claim result.size == times.size
  claim every i, send_at in times {
    @foretells(result[i], Mailing { list_id, send_at, priority })
  }

  ranking = @ranking()
  split = ranking.find_where(id => @booking(id).yields_to(priority)) else ranking.size
  (ahead, behind) = (ranking[..split], ranking[split..])
  prove ahead + behind == ranking
  prove @is_split(ahead, behind, priority)
  found = @inboxes_of(list_id, ahead)
  turns = @turns_of(list_id, behind)

  var all = List<Forecast>()
  for done, send_at in times {
    invariant all.size == done
    invariant every i in 0..done {
      @foretells(all[i], Mailing { list_id, send_at: times[i], priority })
    }

    forecast = @forecast(list_id, found, turns, proof_only(ahead), behind, send_at)
    proof @replay_foretells(forecast, Mailing { list_id, send_at, priority }, ahead, behind)
    all.push(forecast)
  }

  all
}

// Whether a new booking with that priority would outrank it.
fn Booking.yields_to(self, priority: Priority) -> Bool {
  @status is :open and @mailing.priority < priority
}

// Each person on that list's turns among those bookings, in order.
fn Calendar.turns_of(self, list_id: Text, among: [Text]) -> List<List<Turn>> {
  claim @have_turns(result, list_id, among)

  people = @number_list_first(list_id, among)
  var turns = List.filled(people.on(list_id).size, List<Turn>())
  for place, id in among {
    invariant turns.size == people.on(list_id).size and turns.size <= people.ids.size
    invariant every n in 0..turns.size { @are_turns_of(turns[n], among[..place], people.ids[n]) }

    booking = @booking(id)
    spec before = turns
    add_turns(edit turns, people.on(booking.mailing.list_id), booking.outcome, u16(place))
    prove every n in 0..turns.size {
      @are_turns_of(turns[n], among[..place + 1], people.ids[n])
    } by {
      @one_more_turn(turns[n], before[n], among, place, booking, people, n)
    }
  }

  turns
}

// It skips anyone who isn't on the new list, and so has a higher number.
fn add_turns(edit turns: List<List<Turn>>, on_list: [u32], outcome: Outcome, place: u16) {
  proved require on_list.all_distinct(n => n)
  claim turns.size == (old turns).size
  claim every n in 0..turns.size {
    has_added_turn(turns[n], (old turns)[n], n, on_list, outcome, place)
  }

  for position, person in on_list {
    if person < turns.size {
      turns[person].push(Turn { place, is_included: outcome.includes(position) })
    }
  }
}

// `found` has each person's mail from the bookings ahead.
fn Calendar.forecast(
  self,
  list_id: Text,
  found: [Inbox],
  turns: [List<Turn>],
  ahead: ProofOnly<List<Text>>,
  behind: [Text],
  at: Moment,
) -> Forecast {
  proved require @are_inboxes_of(found, list_id, ahead) and @have_turns(turns, list_id, behind)
  claim @is_replayed(result, list_id, ahead, behind, at)

  audience = @lists.get(list_id) else panic("the list has inboxes")
  send_times = behind.map(id => @booking(id).mailing.send_at)
  var omitted = 0, lost = List.filled(behind.size, 0)
  for position, person in audience.ids {
    invariant omitted
      == audience.ids[..position].count(it => not has_room(@mail(ahead, it), @limits, at))
    invariant lost.size == behind.size and every place in 0..lost.size {
      lost[place] == @count_losing(audience.ids[..position], ahead, at, behind, place)
    }

    var mail = copy found[position]
    proof inbox.order_is_ignored(mail.times, @mail(ahead, person), @limits, at)
    if mail.admit(@limits, at) is not none { omitted += 1 }
    @take_turns(
      mail,
      turns[position],
      send_times,
      edit lost,
      proof_only(behind),
      proof_only(@mail_with(ahead, at, person)),
      person,
    )
  }

  losses = List.filled_by(behind.size, i => Loss { booking: behind[i], recipients: lost[i] })
  Forecast {
    included: found.size - omitted,
    omitted,
    losses: losses.filter(it => it.recipients > 0),
  }
}

// Adds one to `lost` at the place of each booking that this person would lose.
fn Calendar.take_turns(
  self,
  take mail: Inbox,
  turns: [Turn],
  send_times: [Moment],
  edit lost: List<Int>,
  behind: ProofOnly<List<Text>>,
  start: ProofOnly<List<Moment>>,
  person: Text,
) {
  proved require is_permutation(mail.times, start) and @are_turns_of(turns, behind, person)
  proved require lost.size == behind.size and send_times.size == behind.size
  proved require every place, id in behind { send_times[place] == @time_of(id) }
  claim lost.size == behind.size and every place in 0..lost.size {
    lost[place] == (old lost)[place] + Int(@would_lose(start, behind, place, person))
  }

  spec var next = 0
  for done, turn in turns {
    invariant next == if done == 0 { 0 } else { turns[done - 1].place + 1 }
    invariant 0 <= next <= behind.size
      and is_permutation(mail.times, @mail_after(start, behind[..next], person))
    invariant lost.size == behind.size and every place in 0..lost.size {
      lost[place]
        == (old lost)[place] + Int(place < next and @would_lose(start, behind, place, person))
    }

    at = send_times[turn.place]
    proof @skips_unlisted(start, behind, next, turn.place, person)
    proof inbox.order_is_ignored(
      mail.times,
      @mail_after(start, behind[..turn.place], person),
      @limits,
      at,
    )
    if mail.admit(@limits, at) is not none and turn.is_included { lost[turn.place] += 1 }
    spec next = turn.place + 1
  }
}
