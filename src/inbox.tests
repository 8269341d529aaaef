import ./sample_inboxes { daily_gap, hour, inbox_at, two_a_week }

test "the gap applies on both sides, and exactly the gap is enough" {
  inbox = inbox_at([100])
  expect inbox.obstacle(daily_gap, hour(each(76, 124))) is none
  expect inbox.obstacle(daily_gap, each(hour(76) + 1us, hour(100), hour(124) - 1us))
    == :too_close(hour(100))
}

test "a week counts mailings before, after and around the new one" {
  inbox = inbox_at([300, 200])
  expect inbox.obstacle(two_a_week, hour(133)) == :full_week(hour(133))
  expect inbox.obstacle(two_a_week, hour(each(250, 367))) == :full_week(hour(200))
  expect inbox.obstacle(two_a_week, hour(each(132, 368))) is none
}

test "if both limits leave someone out, the reason is the gap" {
  both = Limits { min_gap_minutes: 24 * 60, weekly_limit: 2 }
  inbox = inbox_at([100, 200])
  expect inbox.obstacle(both, hour(123)) == :too_close(hour(100))
  expect inbox.obstacle(both, hour(177)) == :too_close(hour(200))
  expect inbox.obstacle(both, hour(150)) == :full_week(hour(100))
}

test "two mailings that are each near the new one needn't share a week" {
  expect inbox_at([0, 168]).obstacle(two_a_week, hour(84)) is none
}

test "mailings at the same moment each count" {
  var inbox = Inbox {}
  expect inbox.admit(two_a_week, hour(5)) is none
  expect inbox.admit(two_a_week, hour(5)) is none
  expect inbox.admit(two_a_week, hour(5)) == :full_week(hour(5))
  expect inbox.times.size == 2
}

test "a week that's already over the limit doesn't block other weeks" {
  expect inbox_at([0, 1, 2, 3]).obstacle(two_a_week, hour(170)) is none
}
