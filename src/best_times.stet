// When a list can be mailed at the least cost.
part of calendar

// Whatever a booking's priority, it affects just the people who have no room for it beside all that
// they get now: either they're left out of it, or they lose another mailing. So no time needs a
// trial booking. It fails as a booking would, if the list is unknown or the calendar is full.
pub fn Calendar.best_times(self, list_id: Text, window: Window) -> List<Slot> {
  // Each is a time that's considered, with the number that `book` claims a booking then affects.
  claim if succeeds {
    is_shortlist(result) and every slot in result {
      window.considers(slot.send_at, @hours, @now)
        and slot.affected == @count_crowded(list_id, slot.send_at)
    }
  }

  // No time that's considered is better than its day's, or has a day that should have been listed.
  claim if succeeds {
    every at: Moment {
      if window.considers(at, @hours, @now) { rules_out(result, at, @count_crowded(list_id, at)) }
    }
  }

  size = (@lists.get(list_id) else fail Refusal.no_such_list).size()
  if not @fits_quotas(size) { fail Refusal.over_quota }

  times = window.times(@hours, @now)
  ranking = @ranking()
  found = @inboxes_of(list_id, ranking)
  counts = crowding.count_blocked(found, @limits, times)
  prove every i, at in times { counts[i] == @count_crowded(list_id, at) } by {
    @inboxes_tell_if_clear(found, list_id, ranking, at)
  }

  slots.pick_best(List.filled_by(times.size, i => Slot { send_at: times[i], affected: counts[i] }))
}
