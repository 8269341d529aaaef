// When a list can be mailed at no cost to anyone.
part of calendar

// The earliest time inside the hours, from this one on, at which everyone on that list has room for
// a mailing beside all that they get now.
pub fn Calendar.clear_time(self, list_id: Text, earliest: Moment) -> Moment {
  require earliest > @now
  claim result >= earliest and is_inside(@hours, result) and @is_clear(list_id, result)
  claim every time: Moment {
    if earliest <= time < result and is_inside(@hours, time) { not @is_clear(list_id, time) }
  }

  ranking = @ranking()
  found = @inboxes_of(list_id, ranking)
  prove every time: Moment {
    if time > @now {
      all_have_room(found, @limits, time) == @is_clear(list_id, time)
    }
  } by {
    @inboxes_tell_if_clear(found, list_id, ranking, time)
  }

  inbox.first_clear_time(found, @limits, @hours, earliest)
}

// What each person on that list gets from those bookings.
fn Calendar.inboxes_of(self, list_id: Text, among: [Text]) -> List<Inbox> {
  claim @are_inboxes_of(result, list_id, among)

  // The list goes first, so that its people have the lowest numbers.
  list_ids = [list_id] + among.map(id => @booking(id).mailing.list_id)
  prove list_ids[0] == list_id
  people = People.of(list_ids, @lists)
  var found = List.filled(people.on(list_id).size, Inbox())
  for done, id in among {
    invariant found.size == people.on(list_id).size and @has_filled(found, people, among[..done])

    booking = @booking(id)
    prove list_ids[done + 1] == booking.mailing.list_id
    spec before = found
    on_list = people.on(booking.mailing.list_id)
    inboxes.record(edit found, on_list, booking.outcome, booking.mailing.send_at)
    proof @fills_one_more(found, before, people, among[..done], id, booking)
    prove among[..done + 1] == among[..done] + [id]
  }

  found
}

spec fn Calendar.are_inboxes_of(self, found: [Inbox], list_id: Text, among: [Text]) -> Bool {
  audience = @lists.get(list_id) else return false
  found.size == audience.ids.size and every position, person in audience.ids {
    is_permutation(found[position].times, @mail(among, person))
  }
}

// The bookings that a ranking leaves out can't count against a time in the future.
proof fn Calendar.inboxes_tell_if_clear(
  self,
  found: [Inbox],
  list_id: Text,
  ranking: [Text],
  at: Moment,
) {
  require @is_ranking(ranking), @are_inboxes_of(found, list_id, ranking), at > @now
  claim all_have_room(found, @limits, at) == @is_clear(list_id, at)
  claim found.count(it => not has_room(it.times, @limits, at)) == @count_crowded(list_id, at)

  audience = @lists.get(list_id) else return
  prove every position, person in audience.ids {
    has_room(found[position].times, @limits, at) == has_room(@mail(@ids(), person), @limits, at)
  } by {
    inbox.order_is_ignored(found[position].times, @mail(ranking, person), @limits, at)
    less_mail(self, ranking, self, @ids(), person, at)
    less_mail(self, @ids(), self, ranking, person, at)
  }
}
