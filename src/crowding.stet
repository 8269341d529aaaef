// Counts the people who have no room for a mailing, at many times at once. Asking each inbox about
// each quarter hour of a month would take minutes, so this asks when it's blocked.
import ./inbox { Inbox, Limits, has_room, is_in_span }

// For each of these times, how many of these people have no room then.
pub fn count_blocked(inboxes: [Inbox], limits: Limits, times: [Moment]) -> List<Int> {
  require times.is_sorted()
  claim result.size == times.size
  claim every i, at in times {
    result[i] == inboxes.count(inbox => not has_room(inbox.times, limits, at))
  }

  var counts = List.filled(times.size, 0)
  for inbox in inboxes { add_blocked(edit counts, inbox, limits, times) }
  counts
}

fn add_blocked(edit counts: List<Int>, inbox: Inbox, limits: Limits, times: [Moment]) {
  require times.is_sorted(), counts.size == times.size
  claim counts.size == times.size
  claim every i, at in times {
    counts[i] == (old counts)[i] + Int(not has_room(inbox.times, limits, at))
  }

  // Spans overlap, so each one skips the times that an earlier one has counted.
  var counted = 0
  spans = inbox.blocked_spans(limits).sorted_by(it => it.after)
  for done, span in spans {
    invariant every i, at in times {
      counts[i] == (old counts)[i] + Int(any it in spans[..done] { is_in_span(at, it) })
    }

    // A time that's skipped has been counted, or is in none of the spans to come.
    invariant every i, at in times {
      if any it in spans[..done] { is_in_span(at, it) } {
        i < counted
      } else {
        i >= counted or every it in spans[done..] { at.micros() <= it.after }
      }
    }

    first = max(counted, times.partition_point(at => at.micros() <= span.after))
    counted = max(first, times.partition_point(at => at.micros() < span.before))
    spec before = counts
    for i in first..counted {
      invariant every j in 0..times.size { counts[j] == before[j] + Int(first <= j < i) }

      counts[i] += 1
    }
  }
}
