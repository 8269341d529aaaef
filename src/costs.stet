// What a booking would cost, and when it would cost nothing.
import ./calendar { Calendar, Forecast, Loss, Mailing, Priority }
import ./hours { is_inside }
import ./slots { Slot, Window }

pub data Offer { clear_time: Moment, losses: List<Loss> }

// `after` is the calendar `before`, once this mailing has been booked on it.
pub fn compare(before: Calendar, after: Calendar, mailing: Mailing) -> Offer {
  claim before.is_clear(mailing.list_id, result.clear_time)
  claim is_inside(before.hours, result.clear_time)

  losses = before.ranking().filter_map(id => {
    recipients = before.booking(id).outcome.count_lost(after.booking(id).outcome)
    if recipients > 0 { Loss { booking: id, recipients } } else { none }
  })

  Offer { clear_time: before.clear_time(mailing.list_id, mailing.send_at), losses }
}

// One of the best times for a mailing, and what booking it would do.
pub data Suggestion { slot: Slot, forecast: Forecast }

pub fn suggest(
  calendar: Calendar,
  list_id: Text,
  priority: Priority,
  window: Window,
) -> List<Suggestion> {
  claim if succeeds {
    every it in result {
      it.slot.affected == calendar.count_crowded(list_id, it.slot.send_at)
        and calendar.foretells(it.forecast, Mailing { list_id, send_at: it.slot.send_at, priority })
    }
  }

  best = calendar.best_times(list_id, window)
  forecasts = calendar.forecasts(list_id, priority, best.map(it => it.send_at))
  List.filled_by(best.size, i => Suggestion { slot: best[i], forecast: forecasts[i] })
}
