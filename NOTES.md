# Notes

## Open questions about the spec
None.

## Rules that must always hold
1. Nobody gets more than the weekly limit in any rolling week, whether the other mailings come
   before or after the new one.
2. Nobody gets two mailings closer together than the minimum gap.
3. A mailing never loses a recipient to a lower priority one, unless that one is frozen.
4. A frozen list never changes, nor does any that was handed out as final, whatever the clock does.
5. Everyone on a booking's list is either included or omitted with a reason, exactly once. The reason is
   true while the booking is open, and is kept as it was once that's frozen.
6. A clear time is inside the client's sending hours, and a mailing at that time costs no mailing any
   recipient. In a move, leaving the old time may share recipients out afresh, just as canceling does.
7. Only a client's own people see or change its data, and only its managers set its limits and hours.
8. No unsent booking is outside its client's sending hours, even when a booking and new hours arrive
   together.
9. Booking a suggested time on the same calendar does just what the suggestion said, and no time
   considered that day affects fewer people.
10. A move happens whole or not at all. A refused one changes nothing, and no booking is ever lost or
    held twice.
11. Only a booking's own team or a manager moves it.
12. Nothing that the service accepts leaves a client unable to fetch its due lists, or to go on booking
    within its quotas.
13. Accepting a move's offer, on the same calendar, works, and includes and omits as many people as the
    offer said.
14. A booking whose recipients were fetched after its time, while the service could save, stays sent
    whatever the clock does.

## Other rules
- Limits don't reach across clients: the same identifier at two clients is two people. A client has one
  gap and one weekly limit, which each of its subscribers gets.
- Whoever books chooses the priority, and nothing stops a team from always choosing the highest.
- A list is frozen by its team or a manager, at any time, and by itself at its sending time. So a team
  can shield a mailing from higher priorities by freezing it early.
- New limits are refused while an unsent frozen list would break them. Mailings that have already gone
  never stop a change of limits or of hours.
- A week is any 168 hours. Mailings exactly a week apart don't share one, and mailings exactly the gap
  apart are allowed.
- At equal priority, the booking that was made or last moved first keeps the recipient.
- An open booking's recipients can shrink or grow with any booking, move, cancellation or change of
  limits, even if it was booked whole. A frozen one gains nobody either, and keeps the reasons that it
  froze with, even if it's moved, or the mailing that one names is moved or canceled.
- A booking or a move that loses nobody itself is accepted even if it takes recipients from lower
  priorities.
- The clear time is the earliest one inside the hours, from the time asked for, and needn't be a quarter
  hour. Neither an offer nor a suggestion reserves anything.
- A time that has passed gets `in_the_past`, even if it's outside the hours. A future one that's outside
  gets `outside_hours`, even if the calendar is full.
- A full calendar's suggestions get 409 `quota`, as an offer does, unless `instead_of` makes room.
- Repeats count toward the 400 closed dates, as they do in an uploaded list.
- `instead_of` may name any team's booking, frozen or not. A sent one is refused however old it is.
- If both limits leave someone out, the reason is the gap. That's judged at each booking, move,
  cancellation and change of limits, against the mailings that come first then. If a lower priority
  that's too close freezes or goes afterward, a weekly reason stays, and is still true, until the next of
  those changes.
- A booking counts as sent from its sending time on, and can't be canceled or moved after that, even to
  the time that it has. A frozen one can be before then, so its team must also stop or move the mailing.
  Nothing can be unfrozen.
- That a booking is sent is saved with the client's next calendar change, or when its recipients are
  fetched after its time. Setting the machine's clock back undoes only what isn't saved. If the server
  can't save, an open booking's fetch fails and a frozen one's doesn't, so freeze ahead of time what has
  to go out. Both wait for a disk that's slow.
- A client's changes run one at a time, in order, and so do its offers and suggestions, in a line of
  their own. Each may take two minutes, with its wait. Fetching recipients waits only if it has to
  save, and then only for the change at the front of the line. It makes no change fail.
- A frozen booking moves with the recipients and reasons that it froze with. If it leaves anyone out, it
  needs `accept_reduced`, even to a clear time.
- A frozen booking can't move to where a new booking would leave out anyone whom it includes. So it can't
  take recipients from an open one of equal or higher priority.
- A refused move's offer compares it with the calendar as if the booking had been canceled, so its
  `takes_from` can name a booking that would only have gained those people by that.
- To change a booking's priority, cancel it and book again. To change a list, upload a new one.
- A sending time has to be in the future, and before the year 9999. No later time is suggested.
- A sent booking holds its list for 31 days, so a client that uploads 250,000 people afresh for each
  mailing gets 20 mailings in that time. One planner can use up a client's quotas that way, and no
  manager can free them sooner.
- An identifier is 1 to 128 printable ASCII characters, with no space or @. Case matters, so teams have
  to hash their subscribers in the same way. An upload's duplicates are dropped and counted, an empty
  list is refused, and recipients come back sorted.
- Teams at a client see each other's lists and bookings. What a manager makes belongs to no team.
- Anyone who can reach the service can make an account under a free name, so a manager should confirm a
  colleague's name before giving it a seat. A name can't have an @ after its first character, since
  the service can't confirm an email address.
- No route changes a password or closes an account, so the cure for a stolen password is to take its
  seats away, which doesn't work for the admin's.
