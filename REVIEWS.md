# Reviews

## 2027-01-07, at 2ac47f0
One minor bug. Nothing that was tried broke a limit, lost data, panicked, or let anyone see or change what
isn't theirs.

Tried, on the built server unless it says otherwise:
- 22,000 random steps on 319 clients, against a separate model in Python: bookings, offers, suggestions,
  moves of open, frozen and sent bookings, freezes, cancellations, limits, hours and restarts, with times
  that miss a boundary by a microsecond. Every answer matched.
- Odd times, dates, hours, windows and names. Strangers, other teams, other clients and repeated keys.
- 20 moves to one time at once, 300 moves just as the booking came due, and 25 kills amid moves.
- Data from before sending hours, memory running out, full quotas with 128-character identifiers, and the
  slowest calendar. The clock was set back only in a simulation.

### Bug
**1. A refused write is run again when it's repeated with its `Idempotency-Key`.** (Minor.)
- Input: with the usual limits, book News (a, b, c) on 2030-03-25 at 10:00, and Winback (a, b, d) on
  2030-03-07 at 10:00. Move News to 2030-03-07 at 11:00 with a key, which gets 409 `would_be_reduced`. Move
  Winback to April. Then repeat the move of News, with the same key and body.
- Right answer: the same 409, with News where it was. README.md says "A write that repeats an
  `Idempotency-Key` header gets its first response", and makes no exception for refusals.
- What it did: 200, and News moved.
- README.md's next sentence is too broad as well. A planner who has lost their seat at that same client
  gets 404 for a repeated move, and not 409 `already_done`. That one does no harm.

### For the owner to decide
These follow README.md and NOTES.md, but could hurt a user. Times are in March 2030, with the usual limits.
1. **A move can cost a third booking its recipients without warning, even at a clear time.** Person a is
   on X (the 5th at 10:00, priority 5), Y (the 6th at 04:00, priority 4) and Z (the 6th at 22:00, priority
   3), so gets X and Z. X's refused move to April gave a clear time and an empty `takes_from`, and a
   suggestion with `instead_of` gave that time 0 `affected`. Moving there gave a to Y, and Z lost them.
   Canceling X would do the same, but rule 6 says that a clear time "costs no mailing any recipient".
2. **A moved frozen list leaves people out for a reason that's no longer true.** One that froze without a
   and b on the 5th was moved to June, where nothing else is booked. It still omits them for `minimum_gap`,
   with `other_mailing_at` March 5th. Its offer had said `is_clear` true, beside `omitted` 2.
3. **A frozen booking's offer can describe a move that can't be made.** That list includes just c. Moved
   next to another mailing to c, it got an offer with `included` 2, who are the two that it froze without.
   Accepting that got 409 `frozen_conflict`. Nothing in the offer tells it from one that can be accepted.
4. **Fetching a frozen list after its time doesn't save it as sent,** as it does for an open one. In a
   simulation, one showed as `sent` and was fetched. With the clock set back 10 minutes, it was moved to
   another day, and its recipient was then booked for two hours after the mailing that had gone.
5. **Refused moves can hold up a list that's due.** On the slowest calendar, a frozen list with people left
   out took 76 s to be refused a clear time (README.md has 49 to 56 s). A second such request got 503 after
   120 s, and fetching a one-person list that had come due waited 100 s behind them. At the quotas, with 80
   long lists, that refusal took 7 s.
