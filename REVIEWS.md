# Reviews

## 2027-01-07, at 2ac47f0
One minor bug. Nothing that was tried broke a limit, lost data, panicked, or let anyone see or change what
isn't theirs.

Tried, on the built server unless it says otherwise:
- 22,000 random steps on 319 clients, against a separate model in Python: bookings, offers, suggestions,
  moves of open, frozen and sent bookings, freezes, cancellations, limits, hours and restarts, with times
  that miss a boundary by a microsecond. Every answer matched.
- Odd times, dates, hours, windows and names. Strangers, other teams, other clients and repeated keys.
- 20 moves to one time at once, 300 moves just as the booking came due, and 25 kills amid moves.
- Data from before sending hours, memory running out, full quotas with 128-character identifiers, and the
  slowest calendar. The clock was set back only in a simulation.

### Bug
**1. A refused write is run again when it's repeated with its `Idempotency-Key`.** (Minor.)
- Input: with the usual limits, book News (a, b, c) on 2030-03-25 at 10:00, and Winback (a, b, d) on
  2030-03-07 at 10:00. Move News to 2030-03-07 at 11:00 with a key, which gets 409 `would_be_reduced`. Move
  Winback to April. Then repeat the move of News, with the same key and body.
- Right answer: the same 409, with News where it was. README.md says "A write that repeats an
  `Idempotency-Key` header gets its first response", and makes no exception for refusals.
- What it did: 200, and News moved.
- README.md's next sentence is too broad as well. A planner who has lost their seat at that same client
  gets 404 for a repeated move, and not 409 `already_done`. That one does no harm.

### For the owner to decide
These follow README.md and NOTES.md, but could hurt a user. Times are in March 2030, with the usual limits.
1. **A move can cost a third booking its recipients without warning, even at a clear time.** Person a is
   on X (the 5th at 10:00, priority 5), Y (the 6th at 04:00, priority 4) and Z (the 6th at 22:00, priority
   3), so gets X and Z. X's refused move to April gave a clear time and an empty `takes_from`, and a
   suggestion with `instead_of` gave that time 0 `affected`. Moving there gave a to Y, and Z lost them.
   Canceling X would do the same, but rule 6 says that a clear time "costs no mailing any recipient".
2. **A moved frozen list leaves people out for a reason that's no longer true.** One that froze without a
   and b on the 5th was moved to June, where nothing else is booked. It still omits them for `minimum_gap`,
   with `other_mailing_at` March 5th. Its offer had said `is_clear` true, beside `omitted` 2.
3. **A frozen booking's offer can describe a move that can't be made.** That list includes just c. Moved
   next to another mailing to c, it got an offer with `included` 2, who are the two that it froze without.
   Accepting that got 409 `frozen_conflict`. Nothing in the offer tells it from one that can be accepted.
4. **Fetching a frozen list after its time doesn't save it as sent,** as it does for an open one. In a
   simulation, one showed as `sent` and was fetched. With the clock set back 10 minutes, it was moved to
   another day, and its recipient was then booked for two hours after the mailing that had gone.
5. **Refused moves can hold up a list that's due.** On the slowest calendar, a frozen list with people left
   out took 76 s to be refused a clear time (README.md has 49 to 56 s). A second such request got 503 after
   120 s, and fetching a one-person list that had come due waited 100 s behind them. At the quotas, with 80
   long lists, that refusal took 7 s.

## 2027-01-07, a second review, at 458efa9
The code is the same, so this looked where the first review didn't. One bug, which is severe but takes a
very unusual calendar. Nothing else broke a limit, lost an acknowledged change, panicked or leaked.

Tried, on the built server:
- 71,000 requests from 8 callers at once, on the real clock, with bookings coming due all the while. None
  of the 8,000 lists that were called final changed, even after a kill, and nobody was over a limit.
- 8 clients with 40 long bookings each, all busy at once: a ninth waited 1.4 s at most. Callers who hang
  up, 80 of the longest lists coming due together, and 80 fetches of them at once in 1 GB.
- Years of sent bookings, up to 9,000. A scratch build wrote those, and the committed one served them.
- A full disk (as a limit on file size), two servers on one folder, a linked folder, and each data file
  cut, corrupted or removed. Damage to the log stopped the start, or did no harm, except that a log cut
  short after a kill, or by its last byte, is read up to the cut, with a line in the server's log.
- Thai and look-alike account names, identifiers that look like JSON, and malformed or oversized uploads.

### Bug
**1. A calendar that's within its quotas can get stuck, with its due lists out of reach.**
- Input: set a gap of 0 and a weekly limit of 100. Put 9,000 people on 150 lists, each person on 3 to 12
  at random (about 5 on average). Make 6,000 bookings, each of a random list, for a second ahead, with
  `accept_reduced`, and let them go. Set the usual limits. Upload those people with 8,000 others, and book
  that list 999 times for one time later that day, with `accept_reduced`. Every one gets 201, and the last
  names 3,934 different times as `other_mailing_at`. Let that time pass, and fetch the first one's recipients.
- Right answer: 200 with its final list, and the client can go on booking. It has 6,999 bookings, and under
  20 million recent recipients, which README.md's sizes allow.
- What it did: 413 `too_large`, "a change can write at most 67108864 bytes". So did a new booking of a small
  list, a freeze, new limits and new hours, and a restart didn't help. Deleting one of the 999 got 409 `sent`.
  We found no request that frees it. Offers, lists that were already saved as sent, and other clients worked.
- How likely: not very. Going by the sizes of the saved rows, it takes hundreds of bookings that each give
  thousands of different reasons, and that come due with nothing saved in between.

### For the owner to decide
1. **Old bookings use memory that README.md's sizes leave out.** Each keeps 2 bytes for each person on its
   list until someone deletes it, one at a time. Three years of a daily mailing to 250,000 took 600 MB, and
   2,700 such mailings took 1.3 GB, where README.md gives 900 MB for a client at its quotas.
2. **A clear time can take 8 times as long, just from the order of the identifiers.** With 250,000 people,
   920 daily mailings to 271 each and 78 weekly ones to all, refusing one more to all took 4 s with hashes.
   With customer numbers, mailed from the highest down, it took 30 s. A due list would wait behind that.
3. **A repeat with an `Idempotency-Key` holds up the client's changes as a new request does.** A caller hung
   up on 10 tries of one booking, and the 11th took 14 s to get the first response, on a calendar where a
   move takes under 1 s. It was booked just once.
