# Notes

No question about the spec is open.

## Rules that must always hold

### Who may see and do what
- A visitor sees only the sign-in form. Anyone may join, but sees no plot or partner until an officer places them with a partner.
- A partner is an organization, for which several people may work. They see their own plots, counts, photos, rates, budget and grants, and no other partner's. Only they add its plots, record its plantings or send them again, and hand in or withdraw its counts.
- Program officers see every partner. Only they add partners, set rates and budgets, raise a group's rates, place people, approve or return plantings, accept or return counts and record payments. Only an admin gives out roles.
- An officer is placed with no partner, and reports for none. A change of role ends someone's placement.
- Nobody accepts a count that they handed in, or approves or raises a group that they recorded or corrected, even after a promotion. Sending a planting again doesn't rule them out.

### Plantings
- Every new or corrected planting awaits approval, and only takes a count once it's approved just as it stands. Groups that were saved before there were approvals count as approved.
- A decision on a planting that has changed since the officer saw it is refused.
- A planting can't be changed, removed or returned while it has a count that's waiting or accepted.
- A group is on a plot of its own partner's. It never moves to another, and what it replaces never changes.

### Replacements
- Replacements are a new group on the same plot, planted later than the group whose gaps they fill. Their birthdays run from their own planting date. They can't be approved while that group isn't.
- One gap takes one replacement. A group's direct replacements, approved or not, add up to no more than the trees planted in it. Nor does any of its waiting or accepted counts, plus its replacements dated on or before that count's day. Data that was saved in breach of this never gets worse, and its accepted counts and payments stand.

### Counts and payments
- No birthday is counted before the trees have reached it.
- A group's accepted count is never more than its previous one, or than the number planted.
- A count is never edited or swapped, so an officer accepts the number that they saw.
- Each birthday is paid once: its own accepted count, times that birthday's rate. The payment and that count are then never changed or removed.

### Rates and budgets
- A group begins with the rates that its partner had when it was recorded. Only a raise changes them, so they never fall.
- A raise is for one approved group, without its replacements. Each birthday after today takes the partner's rate at that time, if that's higher. A birthday with a waiting or accepted count keeps its rate even if it's tomorrow, since a partner to the east can count it up to 14 hours early.
- A correction keeps the group's rates, as raised, even if those have ended or its new date puts a raised birthday in the past. It can't add trees while any of those rates differs from the partner's.
- Committed is the most that a partner's approved groups could cost. Each commits what it has earned, paid or not, plus its standing trees times the rates of the birthdays after its latest accepted count, even missed ones.
- Committed never exceeds the partner's budget, so it's never paid more than that. A budget never stops a planting being recorded, or a count being handed in, accepted or paid.

### Figures
- Trees whose planting isn't approved don't count as standing, and are in no other figure or chart.
- Earned, could still earn and out of reach add up to what every approved tree living would earn.
- A plot's status is the most pressing of its approved groups' birthdays, except that it's never "No trees left" while a tree is standing. So a plot whose only living trees await approval shows Standing 0 and "No trees left", beside its "Awaiting approval" mark.

### History
- Each planting, correction, removal, sending again, count, decision, raise and payment bears the name of whoever recorded it, and the time. It stays in its plot's history for as long as the plot exists. A correction keeps what the planting was before, and a raise keeps the old and new rates.
- Nothing that a partner does erases a raise, or a returned count or planting, or its reason. So a plot whose history has one can't be removed, even once that group has been.
- Nothing that a partner does keeps a group's earlier returns off its cards in Review. A count's card has each count that was returned or taken back, for any birthday, and none that was withdrawn. A planting's card has each return of that planting, even after a correction. Each has its reason, who made it and when, the newest first.

## Other rules that a user would notice

### Dates
- A date is "in the future" until it has begun in some time zone. What's due, and which birthdays a raise reaches, go by the date in UTC.
- Trees that were planted on February 29 have their birthdays on February 28.
- Old plantings may be entered.

### Plantings and plots
- An officer returns a waiting or approved planting with a reason. The partner can correct it, send it again unchanged or remove it, and until then it can't be approved. Saving a planting with no change isn't a correction.
- An unapproved group shows its state and any reason in place of its birthdays. The list of plots marks its plot, Next counts leaves it out, and the overview says how many such groups there are. Its birthdays and rates don't depend on when it's approved.
- A group that has replacements can't be removed or given another date, and a plot that has groups can't be removed. A partner can never be removed.
- A removed group leaves every figure, chart and list, and its photos are no longer shown. Its number isn't used again on that plot.
- Partners' names differ, and so do the names of one partner's plots.

### Replacements
- Gaps may be filled before a count has shown them, even in a group that isn't approved. A planting, correction or count that has too many trees for the gaps is told how many would fit.
- The count form's "At most" leaves room for the replacements that were planted by the chosen day, or by the birthday until a day is chosen.
- Approved replacements stay approved when the group that they replace is returned or corrected, and still take counts and commit money.
- Replacements that were saved with no gaps for them can still be counted and paid. They can be corrected to fewer trees, a later day or another species, even if they still don't fit. A waiting count of the older group that leaves no room for them isn't accepted. So if they outnumber that group and are already paid, it takes no count that's made on or after their day.

### Counts and payments
- A count belongs to the latest birthday that the trees had reached on the day it was made. There's no deadline for handing it in. An earlier birthday is skipped when it's accepted, and isn't paid.
- A group has one count waiting at a time, and isn't asked for another until that's decided. Otherwise the overview lists every count that it needs. A count is shown as overdue 90 days after its birthday.
- A birthday that would be overdue is "Missed" from the day of the group's next birthday, so the 3rd never is. It leaves Next counts, and its amount is out of reach. A count that was made in its year can still be handed in from the group, and is the only kind that may earn more than "Could still earn" said. The birthday isn't missed while that count is waiting or returned.
- While its group is approved, a returned count is shown on its birthday until another is handed in, or a correction to the planting means that it no longer fits.
- An officer can take back a group's latest accepted count, unless it's paid or a later one is waiting. It then counts as returned.
- A group is taken to be all standing until it has an accepted count. "Could still earn" assumes that no more trees die, so neither a waiting count's number nor a filled gap lowers it.
- A count may have one photo, of up to 10 MB. It's kept as it came, with any location that's in it.
- A payment is dated no earlier than its counts.

### Rates and budgets
- A budget is one total for all time, from $0 to $1,000,000,000 in whole cents. With none there's no ceiling. Left is the budget less Committed. An approval, a raise, a taking back or a budget that would put Left below zero is refused, and is told by how much it's short.
- Officers see Budget, Committed and Left in the list of partners, and a partner's people see their own on their overview.
- An officer who may raise a group is offered "Raise the rates" whenever that would raise at least one, even if no trees are left or the budget would be short. They first see each birthday's old and new rate, and the rise in "Could still earn". The raise is refused if any of those, or the planting, has since changed. The group stays approved.

### Review
- Review lists the plantings that await approval and then the counts, each from the one that has waited longest, and its number includes both. A correction, or sending a planting again, puts it at the back.
- A planting's card shows what it would commit and what's left, and warns of rates that are no longer the partner's.
- A planting's card names the lowest-numbered other group on its plot that has the same date, number of trees and species, ignoring capitals and spaces at the ends. That group may be approved, waiting or returned, but not removed.
- A planting's card says if a group that had its planting or a count returned was removed from its plot. The reason is left to the plot's history.
- Either card, for replacements, names the group that they replace. While that's returned, it says why.
- Either card warns of a planting that was recorded or corrected more than 90 days after its date. A count's card also warns if it was handed in more than 90 days after it was made.
- No warning stops a decision.

### Screens
- A plot's screen has its figures, its groups, its chart and its history, in that order. A group joins the chart's legend with its first accepted count, which gives it a line.
- A table's search finds the rows that have every word typed, each anywhere in the row. That covers each amount, date and mark as the row shows it, and plain figures such as 1000 and 2027-01-10.
