# Notes

## Open questions about the spec
Each has the answer that the app gives today.

- **Do trees whose planting isn't approved count as standing, for a plot's status?** They don't, as in every figure. So a plot whose only living trees await approval shows Standing 0 and "No trees left", beside its "Awaiting approval" mark.

## Rules that must always hold
Who may see and do what:
- A visitor sees only the sign-in form. Someone who has joined sees no plot or partner until an officer places them with a partner.
- A partner is an organization, for which several people may work. They see their own plots, counts, rates, budget and grants, and no other partner's.
- Only a partner's own people add its plots, record its plantings or send them again, and hand in or withdraw its counts.
- Program officers see every partner. Only they add partners, set rates and budgets, raise a group's rates, place people, approve or return plantings, accept or return counts and record payments. They don't report for a partner.
- An admin is an officer who also gives out roles.
- An officer is placed with no partner. A change of role ends someone's placement.
- Nobody accepts a count that they handed in, or approves or raises a group that they recorded or corrected, even after a promotion. Raises that an earlier release saved stand.
- Each planting, correction, removal, sending again, count, decision, raise and payment bears the name of whoever recorded it, and the time. A correction keeps what the planting was before.

Approval and budgets:
- A count is only taken for a planting that's approved just as it stands. Every new planting awaits approval, and so does every corrected one. Groups that were saved before there were approvals count as approved.
- A decision on a planting that has changed since the officer saw it is refused.
- Replacements can't be approved while the group that they replace isn't.
- A planting can't be returned while it has a count that's waiting or accepted.
- A partner's Committed never exceeds its budget, so it's never paid more than that. A raise is no exception.
- Committed is the most that a partner's approved groups could cost. Each commits what it has earned, paid or not, plus its standing trees times the rates of the birthdays after its latest accepted count, even missed ones.
- A budget never stops a planting being recorded, or a count being handed in, accepted or paid.

Trees and money:
- A group's accepted count is never more than its previous one, or than the number planted.
- A count is never edited or swapped, so an officer accepts the number that they saw. It stays in its plot's history for as long as the plot exists.
- Nothing that a partner does erases a raise, or a returned count or planting, or its reason. So a plot whose history has one can't be removed, even once that group has been.
- Nothing that a partner does keeps a group's returned counts off its count's card in Review, or its planting's returns off its planting's card.
- No birthday is counted before the trees have reached it.
- Each birthday is paid once: its own accepted count, times that birthday's rate.
- A plot with a tree standing never says "No trees left". It takes its next most pressing status.
- Earned, could still earn and out of reach add up to what every approved tree living would earn.
- A payment is never changed or removed, and nor is the count that it was for.
- A group begins with the rates that its partner had when it was recorded. Only a raise changes them, so they never fall.
- A raise is for one approved group. Each birthday after today takes the partner's rate at that time, if that's higher. It never changes what a waiting or accepted count earns.
- Every raise stays in its plot's history, with the old and new rates.
- A correction can't add to a group's trees while any of the partner's rates differs from the group's, as raised.
- A group is on a plot of its own partner's. It never moves to another, and what it replaces never changes.
- Replacements are a new group on the same plot, planted later than the group whose gaps they fill. Their birthdays run from their own planting date.
- One gap takes one replacement. A group's direct replacements, added together, are no more than the trees planted in it. Nor is any of its waiting or accepted counts, plus its replacements dated on or before that count's day. Data that was saved in breach of this never gets worse, and its accepted counts and payments stand.
- A planting can't be changed or removed while it has a count that's waiting or accepted.

## Other rules that a user would notice
- Dates are the partner's word, and old plantings may be entered. The officer is warned on the planting, and on each count, of a group that was recorded or corrected more than 90 days after its date.
- Review lists the plantings that await approval and then the counts, and its number includes both. A planting shows any group that it replaces, what it would commit and what's left, and warns of rates that are no longer the partner's.
- A count's card shows each of its group's counts that was returned or taken back, for any birthday, and none that was withdrawn. A planting's card shows each earlier return of that planting, even after a correction. Each has its reason, who made it and when, the newest first.
- A planting's card says if a group that had its planting or a count returned was removed from its plot. The reason is left to the plot's history.
- Either card, for replacements, says why the group that they replace is returned, until that's corrected or sent again.
- A planting's card names the lowest-numbered other group on its plot that has the same date, number of trees and species, ignoring capitals and spaces at the ends. That group may be approved, waiting or returned, but not removed. Neither this warning nor one about returns stops a decision.
- An officer returns a waiting or approved planting with a reason. The partner can correct it, send it again unchanged or remove it, and until then it can't be approved. Saving a planting with no change isn't a correction.
- The oldest planting in Review is the one that has waited longest, as with counts. A correction, or sending it again, puts it at the back.
- Approved replacements stay approved when the group that they replace is returned or corrected, and still take counts and commit money. An officer can return them too, until they have a count.
- Someone who only sent a planting again may approve or raise it after a promotion.
- An unapproved group shows its state and any reason in place of its birthdays, and the list of plots marks its plot. It's left out of every figure and chart, and of Next counts, and the overview says how many are. It still uses up gaps, and can be given replacements. Its birthdays and rates don't depend on when it's approved.
- A budget is one total for all time, from $0 to $1,000,000,000 in whole cents. With none there's no ceiling. Left is the budget less Committed, and an approval, a raise, a taking back or a budget that would put it below zero is told by how much it's short.
- Officers see Budget, Committed and Left in the list of partners, and a partner's people see their own on their overview.
- Officers are offered "Raise the rates" on a group when it would raise at least one, even if no trees are left. They first see each birthday's old and new rate, and the rise in "Could still earn". It's refused if any of those, or the planting, has since changed.
- A raise that would take a partner over its budget is still offered, and is refused with how much the budget would be short.
- "Today" for a raise is the date in UTC, as for what's due. A partner to the east can count a birthday up to 14 hours before that, so a birthday with a waiting or accepted count keeps its rate even if it's tomorrow.
- A raised group stays approved. Its replacements aren't raised with it. Whoever recorded or corrected it isn't offered its raise, and is told why if they send one.
- A count belongs to the latest birthday that the trees had reached on the day it was made. There's no deadline for handing it in, and none at all for the 3rd birthday. The officer is warned if it came in more than 90 days later.
- A birthday is skipped when a later count is accepted, and isn't paid.
- Replacements earn as first plantings do, at their own three birthdays.
- One officer may accept a count and pay it. A payment that was recorded by mistake can't be undone or corrected.
- There's no limit on what a partner stores.
- Money is in US dollars. The app records payments, and doesn't send them. A payment is dated no earlier than its counts.
- A group has one count waiting at a time, and isn't asked for another until that's decided. Otherwise the overview lists every count that it needs. A count is shown as overdue 90 days after its birthday.
- "Could still earn" assumes that no more trees die, and ignores a count's number until it's accepted. Filled gaps don't lower it before a count shows them.
- A birthday that would be overdue is "Missed" from the day of the group's next birthday, so the 3rd never is. It leaves Next counts, and its amount is out of reach. A count that was made in its year can still be handed in from the group, and is the only kind that may earn more than "Could still earn" said. The birthday isn't missed while that count is waiting or returned.
- A group that has no accepted count is taken to be all standing.
- Gaps may be filled before a count has shown them. A planting, correction or count that has too many trees for the gaps is told how many would fit.
- The count form's "At most" leaves room for the replacements that were planted by the chosen day, or by the birthday until a day is chosen.
- Replacements that were saved with no gaps for them stay, and their own counts can still be accepted and paid. They can be corrected to fewer trees, a later day or another species, even if they still don't fit. A waiting count of the older group that leaves no room for them isn't accepted. So if they outnumber that group and are already paid, it takes no count that's made on or after their day.
- A correction keeps the group's rates, as raised, even if those have ended or its new date puts a raised birthday in the past.
- The review of a count of replacements says which group they replace.
- While its group is approved, a returned count is shown on its birthday until another is handed in, or a correction to the planting means that it no longer fits.
- Trees that were planted on February 29 have their birthdays on February 28.
- An officer can take back a group's latest accepted count, unless it's paid, a later one is waiting or the budget would be short. It then counts as returned.
- A date is "in the future" until it has begun in some time zone. What's due goes by the date in UTC.
- A group that has replacements can't be removed or given another date, and a plot that has groups can't be removed. A partner can never be removed.
- A removed group leaves every figure, chart and list, and its photos are no longer shown. All its lines stay in the plot's history, with one for the removal, and its number isn't used again on that plot. Removing a plot removes its history.
- A plot's screen has its figures, its groups, its chart and its history, in that order. A group joins the chart's legend with its first accepted count, which gives it a line.
- A table's search finds the rows that have every word typed, each anywhere in the row. That covers each amount, date and mark as the row shows it, and plain figures such as 1000 and 2027-01-10.
- Partners' names differ, and so do the names of one partner's plots.
- A count may have one photo, of up to 10 MB. It's kept as it came, with any location that's in it, and only its partner and the officers see it.
