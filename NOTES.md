# Notes

## Open questions about the spec
- **Do limits reach across clients?** Taken as no. Each client's subscribers are its own, and the
  same identifier at two clients is two people.
- **Is "per person" one setting, or one for each subscriber?** Taken as one gap and one weekly limit
  for a client, which each of its subscribers gets.
- **Who freezes a list, and when?** Its team or a manager, at any time. It also freezes by itself at
  its sending time. So a team can shield a mailing from higher priorities by freezing it early.
- **What if a manager tightens the limits after a list is frozen?** The frozen list can't change and
  the limit can't be broken, so the new limits are refused while an unsent frozen list would break
  them. Mailings that have already gone never stop a change of limits.
- **Who decides a priority?** Whoever books. Nothing stops a team from always choosing the highest.

## Rules that must always hold
1. Nobody gets more than the weekly limit in any rolling week, whether the other mailings come
   before or after the new one.
2. Nobody gets two mailings closer together than the minimum gap.
3. A mailing never loses a recipient to a lower priority one, unless that one is frozen.
4. A frozen list never changes.
5. Everyone on a booking's list is either included or omitted with a true reason, exactly once.
6. A time that's offered as clear costs no mailing any recipient.
7. Only a client's own people see or change its data, and only its managers set its limits.
