// When a list can be mailed at no cost to anyone.
part of calendar

// The earliest time inside the hours, from this one on, at which everyone on that list has room for
// a mailing beside all that they get now.
pub fn Calendar.clear_time(self, list_id: Text, earliest: Moment) -> Moment {
  require earliest > @now
  claim result >= earliest and is_inside(@hours, result) and @is_clear(list_id, result)
  claim every time: Moment {
    if earliest <= time < result and is_inside(@hours, time) { not @is_clear(list_id, time) }
  }

  ranking = @ranking()
  found = @inboxes_of(list_id, ranking)
  prove every time: Moment {
    if time > @now {
      all_have_room(found, @limits, time) == @is_clear(list_id, time)
    }
  } by {
    @inboxes_tell_if_clear(found, list_id, ranking, time)
  }

  first_clear_time(found, @limits, @hours, earliest)
}

// The earliest time inside the hours, from this one on, at which all of these people have room for
// a mailing.
//
// There are two searches, for speed. Jumping is quick, and usually enough. But a jump can land on
// the mail of someone who was passed earlier, and jumping again could take a round for each
// booking. Sweeping has to read everyone's mail, but only once.
fn first_clear_time(inboxes: [Inbox], limits: Limits, hours: Hours, earliest: Moment) -> Moment {
  claim result >= earliest and is_inside(hours, result) and all_have_room(inboxes, limits, result)
  claim is_blocked(inboxes, limits, hours, earliest, result)

  at = jump_past_obstacles(inboxes, limits, hours, earliest)
  is_clear = inboxes.all(it => it.obstacle(limits, at) is none)
  if is_clear { at } else { sweep_past_spans(inboxes, limits, hours, at) }
}

// Jumps past one person's obstacles after another's. It skips no clear time, but may stop short of
// one.
fn jump_past_obstacles(inboxes: [Inbox], limits: Limits, hours: Hours, earliest: Moment) -> Moment {
  claim result >= earliest and is_inside(hours, result)
  claim is_blocked(inboxes, limits, hours, earliest, result)

  var at = hours.first_from(earliest)
  for inbox in inboxes {
    loop {
      invariant at >= earliest and is_inside(hours, at)

      // No time so far would have done.
      invariant is_blocked(inboxes, limits, hours, earliest, at)

      reason = inbox.obstacle(limits, at) else break

      // The jump passes over no time at which this person has room.
      prove every time: Moment {
        if at <= time < reason.ends(limits) { not has_room(inbox.times, limits, time) }
      }

      at = hours.first_from(reason.ends(limits))
    }
  }

  at
}

// Goes through everyone's mail in order of time, and returns the first clear time.
fn sweep_past_spans(inboxes: [Inbox], limits: Limits, hours: Hours, earliest: Moment) -> Moment {
  proved require is_inside(hours, earliest)
  claim result >= earliest and is_inside(hours, result) and all_have_room(inboxes, limits, result)
  claim is_blocked(inboxes, limits, hours, earliest, result)

  var at = earliest
  spans = spans_of_all(inboxes, limits).sorted_by(it => it.after)
  for done, span in spans {
    // A step can't land in an earlier span, since the time that it leaves was past their ends.
    invariant every it in spans[..done] { not is_in_span(at, it) }

    if span.after < at.micros() < span.before {
      end = Moment.checked_from_micros(span.before) else panic("no booking is that far ahead")
      at = hours.first_from(end)
    }
  }

  at
}

// The times at which any of these people has no room. They share their mailings' times, so keeping
// just the longest span from each start leaves two for each booking at most.
fn spans_of_all(inboxes: [Inbox], limits: Limits) -> List<Span> {
  claim every at: Moment {
    all_have_room(inboxes, limits, at) == not any span in result { is_in_span(at, span) }
  }

  var ends = Map<Int, Int>()
  for done, inbox in inboxes {
    invariant every at: Moment {
      is_in_any(at, ends) == not all_have_room(inboxes[..done], limits, at)
    }

    spec earlier = ends
    spans = inbox.blocked_spans(limits)
    for added, span in spans {
      invariant every at: Moment {
        is_in_any(at, ends)
          == (is_in_any(at, earlier) or any it in spans[..added] { is_in_span(at, it) })
      }

      edit end = ends.get_or_insert(span.after, span.before)
      end = max(end, span.before)
    }
  }

  ends.map((after, before) => Span { after, before })
}

// The terms of the claims.

spec fn all_have_room(inboxes: [Inbox], limits: Limits, at: Moment) -> Bool {
  every inbox in inboxes { has_room(inbox.times, limits, at) }
}

// At each time inside the hours, from `start` until `end`, someone has no room.
spec fn is_blocked(
  inboxes: [Inbox],
  limits: Limits,
  hours: Hours,
  start: Moment,
  end: Moment,
) -> Bool {
  every time: Moment {
    if start <= time < end and is_inside(hours, time) { not all_have_room(inboxes, limits, time) }
  }
}

// `ends` has the end of each span, by its start.
spec fn is_in_any(time: Moment, ends: Map<Int, Int>) -> Bool {
  any after, before in ends { after < time.micros() < before }
}
