# Notes

## Open questions about the spec
The brief leaves these open. Each has the answer that the app gives today.

- **Who vouches for a planting date?** The partner's word is taken, and old plantings may be entered. So a partner could give replacements too early a date, though never the date of the trees that they replace. They could also record them as a first planting, which may have any past date. The officer is warned on each count of a group that was recorded or corrected more than 90 days after its date.
- **Is there a deadline for a count?** There's one for making it, and none for handing it in. A count belongs to the latest birthday that the trees had reached on the day it was made. The officer is warned if it came in more than 90 days later.
- **Is a skipped birthday paid from a later count?** No, since each is paid "on that count alone". It's lost when a later count is accepted.
- **May gaps be filled before a count has shown them?** Yes, since partners replant in the first rains. So their number isn't limited by the counted losses. The form says how many gaps are known.
- **Can a payment that was recorded by mistake be undone?** No, and nor can its reference be corrected.
- **Do replacements earn as first plantings do?** Yes, at their own three birthdays. A grant has no overall ceiling.

## Rules that must always hold
Who may see and do what:
- A visitor sees only the sign-in form. Someone who has joined sees no plot or partner until an officer places them with a partner.
- A partner is an organization, for which several people may work. They see their own plots, counts, rates and grants, and no other partner's.
- Only a partner's own people add its plots, record its plantings, and hand in or withdraw its counts.
- Program officers see every partner. Only they add partners, set rates, place people, accept or return counts and record payments. They don't report for a partner.
- An admin is an officer who also gives out roles.
- An officer is placed with no partner. A change of role ends someone's placement.
- Nobody accepts a count that they handed in, even after a promotion.
- Each planting, correction, count, decision and payment bears the name of whoever recorded it, and the time. A correction keeps what the planting was before.

Trees and money:
- A group's accepted count is never more than its previous one, or than the number planted.
- A count is never edited or swapped, so an officer accepts the number that they saw. It stays in its group's history, whatever becomes of it.
- No birthday is counted before the trees have reached it.
- Each birthday is paid once: its own accepted count, times that birthday's rate.
- A payment is never changed or removed, and nor is the count that it was for.
- A group keeps the rates that its partner had when it was recorded.
- A group is on a plot of its own partner's. It never moves to another, and what it replaces never changes.
- Replacements are a new group on the same plot, planted later than the group whose gaps they fill. Their birthdays run from their own planting date.
- A planting can't be changed or removed while it has a count that's waiting or accepted.

## Other rules that a user would notice
- Money is in US dollars. The app records payments, and doesn't send them. A payment is dated no earlier than its counts.
- A group has one count waiting at a time, and isn't asked for another until that's decided. Otherwise the overview lists every count that it needs. A count is shown as overdue 90 days after its birthday.
- "Could still earn" assumes that no more trees die. It includes overdue birthdays, and ignores a count until it's accepted.
- A group that has no accepted count is taken to be all standing.
- A returned count is shown on its birthday until another is handed in, or a correction to the planting means that it no longer fits.
- Removing a group removes its returned and withdrawn counts too.
- Trees that were planted on February 29 have their birthdays on February 28.
- An officer can take back a group's latest accepted count, unless it's paid or a later one is waiting. It then counts as returned.
- A date is "in the future" until it has begun in some time zone. What's due goes by the date in UTC.
- A group that has replacements can't be removed or given another date, and a plot that has groups can't be removed. A partner can never be removed.
- Partners' names differ, and so do the names of one partner's plots.
- A count may have one photo, of up to 10 MB. It's kept as it came, with any location that's in it, and only its partner and the officers see it.
