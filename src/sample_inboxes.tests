// Helpers for the tests that work on inboxes, with no calendar.
import ./inbox { Inbox, Limits }

pub fn hour(n: Int) -> Moment { Moment.epoch() + 1h * n }

pub fn inbox_at(hours: [Int]) -> Inbox {
  var inbox = Inbox()
  for n in hours { inbox.record(hour(n)) }
  inbox
}

pub const daily_gap = Limits { min_gap_minutes: 24 * 60, weekly_limit: 100 }
pub const two_a_week = Limits { min_gap_minutes: 0, weekly_limit: 2 }
