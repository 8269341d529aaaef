// What the people on one list get from a calendar's bookings. Clear times, best times and forecasts
// all start from this.
part of calendar

// Numbers everyone on that list and on those bookings' lists. The list goes first, so its people's
// numbers are their positions in it, and everyone else's are higher.
fn Calendar.number_list_first(self, list_id: Text, among: [Text]) -> People {
  claim result.knows(list_id, @lists) and people.starts_with_first(result.ids, [list_id], @lists)
  claim every id in among {
    @bookings.get(id) is some(it) and result.knows(it.mailing.list_id, @lists)
  }

  People.of([list_id] + among.map(id => @booking(id).mailing.list_id), @lists)
}

// What each person on that list gets from those bookings.
fn Calendar.inboxes_of(self, list_id: Text, among: [Text]) -> List<Inbox> {
  claim @are_inboxes_of(result, list_id, among)

  people = @number_list_first(list_id, among)
  var found = List.filled(people.on(list_id).size, Inbox())
  for done, id in among {
    invariant found.size == people.on(list_id).size and @has_filled(found, people, among[..done])

    booking = @booking(id)
    spec before = found
    on_list = people.on(booking.mailing.list_id)
    inboxes.record(edit found, on_list, booking.outcome, booking.mailing.send_at)
    proof @fills_one_more(found, before, people, among[..done], id, booking)
    prove among[..done + 1] == among[..done] + [id]
  }

  found
}

spec fn Calendar.are_inboxes_of(self, found: [Inbox], list_id: Text, among: [Text]) -> Bool {
  audience = @lists.get(list_id) else return false
  found.size == audience.ids.size and every position, person in audience.ids {
    is_permutation(found[position].times, @mail(among, person))
  }
}

// The bookings that a ranking leaves out can't count against a time in the future.
proof fn Calendar.inboxes_tell_if_clear(
  self,
  found: [Inbox],
  list_id: Text,
  ranking: [Text],
  at: Moment,
) {
  require @is_ranking(ranking), @are_inboxes_of(found, list_id, ranking), at > @now
  claim all_have_room(found, @limits, at) == @is_clear(list_id, at)
  claim found.count(it => not has_room(it.times, @limits, at)) == @count_crowded(list_id, at)

  audience = @lists.get(list_id) else return
  prove every position, person in audience.ids {
    has_room(found[position].times, @limits, at) == has_room(@mail(@ids(), person), @limits, at)
  } by {
    inbox.order_is_ignored(found[position].times, @mail(ranking, person), @limits, at)
    less_mail(self, ranking, self, @ids(), person, at)
    less_mail(self, @ids(), self, ranking, person, at)
  }
}
