// When a list can be mailed at no cost to anyone.
part of calendar

// The earliest time inside the hours, from this one on, at which everyone on that list has room for
// a mailing beside all that they get now.
pub fn Calendar.clear_time(self, list_id: Text, earliest: Moment) -> Moment {
  require earliest > @now
  claim result >= earliest and is_inside(@hours, result) and @is_clear(list_id, result)
  claim every time: Moment {
    if earliest <= time < result and is_inside(@hours, time) { not @is_clear(list_id, time) }
  }

  ranking = @ranking()
  found = @inboxes_of(list_id, ranking)
  prove every time: Moment {
    if time > @now {
      all_have_room(found, @limits, time) == @is_clear(list_id, time)
    }
  } by {
    @inboxes_tell_if_clear(found, list_id, ranking, time)
  }

  inbox.first_clear_time(found, @limits, @hours, earliest)
}
