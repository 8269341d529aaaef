import random
import tasks
import ./sample_inboxes { daily_gap, hour, inbox_at, two_a_week }

test "a clear time suits everyone, even those who had room earlier" {
  inboxes = [inbox_at([140]), inbox_at([100]), inbox_at([300])]
  expect first_clear_time(inboxes, daily_gap, hours.always, hour(90)) == hour(164)
  expect first_clear_time(inboxes, daily_gap, hours.always, hour(76)) == hour(76)
  expect first_clear_time([inbox_at([200, 300])], two_a_week, hours.always, hour(133)) == hour(368)
}

// A test's CPU time is counted in calls and loop passes, so it's the same on any machine.
fn clear_time_within(cpu: Duration, inboxes: [Inbox], limits: Limits) -> Moment {
  tasks.isolated(limits: tasks.Limits { cpu: :total(cpu) }, () => {
    first_clear_time(inboxes, limits, hours.always, hour(0))
  })
}

// Ten different people are mailed on each of 920 days. A weekly mailing to everyone leaves out
// those who get one within the gap.
test "a clear time is as quick if the first people on the list are mailed last" {
  usual = Limits { min_gap_minutes: 24 * 60, weekly_limit: 3 }
  var inboxes = List.filled_by(9_200, n => inbox_at([n / 10 * 24]))
  for edit inbox in inboxes {
    for n in 0..78 { _ = inbox.admit(usual, hour(n * 168 + 12)) }
  }

  if each(false, true) { inboxes.reverse() }
  expect clear_time_within(100ms, inboxes, usual) == hour(920 * 24)
}

// Each group's mail blocks the list until the next group's does, by one limit or the other. The
// work may grow with the people and their mail, but not with those times the number of groups.
test "a clear time takes work in proportion to the mail, in any order of people" {
  var rng = random.new(each(0..8))
  (groups, group_size, mailings) = (500 + rng.below(500), 1 + rng.below(20), 1 + rng.below(5))
  (limits, step) =
    each((daily_gap, 24), (Limits { min_gap_minutes: 0, weekly_limit: mailings }, 168))

  var inboxes = List.filled_by(groups * group_size, n => {
    inbox_at(List.filled(mailings, n / group_size * step))
  })

  match each(0..3) {
    0 => inboxes.reverse()
    1 => rng.shuffle(edit inboxes)
    else => {}
  }

  cpu = 1us * inboxes.size * (1 + mailings)
  expect clear_time_within(cpu, inboxes, limits) == hour(groups * step)
}
