// When a list can be mailed at the least cost.
part of calendar

// Whatever a booking's priority, it affects just the people who have no room for it beside all that
// they get now: either they're left out of it, or they lose another mailing. So no time needs a
// trial booking. It fails as a booking would, if the list is unknown or the calendar is full.
pub fn Calendar.best_times(self, list_id: Text, window: Window) -> List<Slot> {
  size = (@lists.get(list_id) else fail Refusal.no_such_list).size()
  if not @has_room(size) { fail Refusal.over_quota }

  times = window.times(@hours, @now)
  counts = crowding.count_blocked(@inboxes_of(list_id, @ranking()), @limits, times)
  slots.pick_best(List.filled_by(times.size, i => Slot { send_at: times[i], affected: counts[i] }))
}
