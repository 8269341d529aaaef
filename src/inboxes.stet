// Adds one mailing to the inboxes of the people on its list. `on_list` has their numbers
// (people.stet), and each person's inbox is at their number.
import ./inbox { Inbox, Limits, Reason, has_room, is_right_verdict }
import ./outcome { Outcome }

// Adds it for those who are included, whatever the limits say. It skips anyone who has no inbox.
pub fn record(edit inboxes: List<Inbox>, on_list: [u32], outcome: Outcome, at: Moment) {
  proved require on_list.all_distinct(n => n)
  claim have_gained(inboxes, old inboxes, on_list, outcome, at)

  for position, person in on_list {
    if person < inboxes.size and outcome.includes(position) { inboxes[person].record(at) }
  }
}

// Adds it for those who are included. Returns false, partway, if one of them has no room.
pub fn admit_all(
  edit inboxes: List<Inbox>,
  on_list: [u32],
  outcome: Outcome,
  limits: Limits,
  at: Moment,
) -> Bool {
  proved require on_list.all_distinct(n => n)
  proved require every person in on_list { person < inboxes.size }
  claim if result { have_gained(inboxes, old inboxes, on_list, outcome, at) }
  claim result == every position, person in on_list {
    if is_included(outcome, position) { has_room((old inboxes)[person].times, limits, at) }
  }

  for position, person in on_list {
    invariant have_gained(inboxes, old inboxes, on_list[..position], outcome, at)

    if outcome.includes(position) and inboxes[person].admit(limits, at) is not none { return false }
  }

  true
}

// Adds it for everyone who has room.
pub fn admit_each(
  edit inboxes: List<Inbox>,
  on_list: [u32],
  limits: Limits,
  at: Moment,
) -> Outcome {
  proved require on_list.all_distinct(n => n)
  proved require every person in on_list { person < inboxes.size }
  claim result.size() == on_list.size and have_gained(inboxes, old inboxes, on_list, result, at)
  claim every position, person in on_list {
    is_right_verdict(result.verdict(position), (old inboxes)[person].times, limits, at)
  }

  var verdicts = List<Reason?>()
  verdicts.reserve(on_list.size)
  for position, person in on_list {
    invariant verdicts.size == position and inboxes.size == (old inboxes).size
    invariant every n in 0..inboxes.size {
      is_added = any i in 0..position { on_list[i] == n and verdicts[i] is none }
      has_gained(inboxes[n].times, (old inboxes)[n].times, is_added, at)
    }

    verdicts.push(inboxes[person].admit(limits, at))
  }

  Outcome.of(verdicts)
}

pub spec fn is_included(outcome: Outcome, position: Int) -> Bool {
  0 <= position < outcome.size() and outcome.verdict(position) is none
}

pub spec fn has_gained(times: [Moment], before: [Moment], is_added: Bool, at: Moment) -> Bool {
  if is_added { is_permutation(times, before + [at]) } else { times == before }
}

// Those who are included have one more mailing, and nobody else has.
pub spec fn have_gained(
  inboxes: [Inbox],
  before: [Inbox],
  on_list: [u32],
  outcome: Outcome,
  at: Moment,
) -> Bool {
  inboxes.size == before.size and every n in 0..inboxes.size {
    is_added = any i in 0..on_list.size { on_list[i] == n and is_included(outcome, i) }
    has_gained(inboxes[n].times, before[n].times, is_added, at)
  }
}
