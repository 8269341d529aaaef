import ./sample_inboxes { hour, inbox_at }

type Hour = Int where 0 <= it <= 400
type GapHours = Int where 0 <= it <= 200
type WeeklyLimit = Int where 1 <= it <= 4

test "someone who is blocked for several reasons counts once" {
  limits = Limits { min_gap_minutes: 24 * 60, weekly_limit: 2 }
  inboxes = [inbox_at([100, 110]), inbox_at([100]), inbox_at([])]
  times = [hour(76), hour(76) + 1us, hour(105), hour(124), hour(268) - 1us, hour(268)]
  expect count_blocked(inboxes, limits, times) == [1, 2, 2, 1, 1, 0]
}

type Mail = List<Hour> where it.size <= 12

test "the counts agree with asking each inbox about each time" (
  mail: [Mail; 3],
  gap: GapHours,
  weekly_limit: WeeklyLimit,
) {
  limits = Limits { min_gap_minutes: gap * 60, weekly_limit }
  inboxes = mail.map(hours => inbox_at(hours))
  times = List.filled_by(600, n => hour(n - 100))
  expect count_blocked(inboxes, limits, times)
    == times.map(at => inboxes.count(inbox => inbox.obstacle(limits, at) is not none))
}
