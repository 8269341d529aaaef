# Notes

## Open questions about the spec
None.

## Rules that must always hold
1. Nobody gets more than the weekly limit in any rolling week, whether the other mailings come
   before or after the new one.
2. Nobody gets two mailings closer together than the minimum gap.
3. A mailing never loses a recipient to a lower priority one, unless that one is frozen.
4. Whatever the clock does, a list that's frozen or was handed out as final never changes, and a booking
   that's saved as sent stays sent. It's saved so by the client's first calendar change after its time, or
   when its recipients are fetched after its time while the service can save.
5. Everyone on a booking's list is either included or omitted with a reason, exactly once. The reason is
   true while the booking is open. Once that's frozen it's kept as it was, even if the mailing that it
   names is moved or canceled.
6. A clear time is inside the client's sending hours, and a new booking at that time costs no mailing any
   recipient.
7. Only a client's own people see or change its data. Only its managers set its limits and hours, and
   only a booking's own team or a manager moves it.
8. No unsent booking is outside its client's sending hours, even when a booking and new hours arrive
   together.
9. On the same calendar, booking a suggested time does just what the suggestion said, and accepting a
   move's offer works, and includes and omits as many people as the offer said.
10. No time that's considered on a suggestion's day affects fewer people than the suggested one.
11. A move happens whole or not at all. A refused one changes nothing, and no booking is ever lost or
    held twice.
12. Nothing that the service accepts leaves a client unable to fetch its due lists, or to go on booking
    within its quotas.

## Other rules
### Limits
- Limits don't reach across clients: the same identifier at two clients is two people. A client has one
  gap and one weekly limit, which each of its subscribers gets.
- A week is any 168 hours. Mailings exactly a week apart don't share one, and mailings exactly the gap
  apart are allowed.
- New limits are refused while an unsent frozen list would break them. Mailings that have already gone
  never stop a change of limits.
- Reasons are worked out afresh at each booking, move, cancellation and change of limits. If a lower
  priority that's too close freezes or goes afterward, a weekly reason stays, and is still true, until the
  next of those changes.

### Bookings
- Whoever books chooses the priority, and nothing stops a team from always choosing the highest. To change
  it, cancel the booking and book again.
- An open booking's recipients can shrink or grow with any booking, move, cancellation or change of
  limits, even if it was booked whole.
- A booking or a move that loses nobody itself is accepted even if it takes recipients from lower
  priorities.
- A list can be frozen at any time, so a team can shield a mailing from higher priorities by freezing it
  early. Nothing can be unfrozen.
- A booking counts as sent from its sending time on, which freezes its list. It can't be canceled or
  moved after that, even to the time that it has. A frozen one can be before then, so its team must also
  stop or move the mailing.
- A sending time has to be in the future, and before the year 9999. No later time is suggested.
- A time that has passed gets `in_the_past`, even if it's outside the hours. A future one that's outside
  gets `outside_hours`, even if the calendar is full.

### Offers and suggestions
- Neither an offer nor a suggestion reserves anything, and a clear time needn't be a quarter hour.
- A full calendar's suggestions get 409 `quota`, as an offer does, unless `instead_of` makes room.
- `instead_of` may name any team's booking, frozen or not. A sent one is refused however old it is.

### Waiting
- A client's changes run one at a time, in order, and so do its offers and suggestions, in a line of
  their own. Each may take two minutes, with its wait.
- Fetching recipients waits only if it has to save a booking as sent, and then only for the change at the
  front of the line, and for the disk. It makes no change fail.
- If the server can't save, fetching a due list fails unless it's frozen, so freeze ahead of time what has
  to go out.

### Lists and quotas
- An identifier is 1 to 128 printable ASCII characters, with no space or @. Case matters, so teams have
  to hash their subscribers in the same way. An upload's duplicates are dropped and counted, an empty
  list is refused, and recipients come back sorted. To change a list, upload a new one.
- Repeats count toward the 400 closed dates, and toward the size of an upload.
- A sent booking holds its list for 31 days, so a client that uploads 250,000 people afresh for each
  mailing gets 20 mailings in that time. One planner can use up a client's quotas that way, and no
  manager can free them sooner.

### People
- Teams at a client see each other's lists and bookings. What a manager makes belongs to no team.
- Anyone who can reach the service can make an account under a free name, so a manager should confirm a
  colleague's name before giving it a seat. A name can't have an @ after its first character, since
  the service can't confirm an email address.
- No route changes a password or closes an account, so the cure for a stolen password is to take its
  seats away, which doesn't work for the admin's.
