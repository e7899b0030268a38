# Reviews

## 2027-01-08, at ece564d
One small bug. I found no lost data, no wrong amount and no way into another partner's records.

### What I tried
- **On the built server:** a visitor, an unplaced person and another partner asking for a plot, its history, its photo and a raise. Two officers at once approving and raising against one budget, accepting one count and paying it while it was taken back. A count racing replacements, a repeated request, a kill and restart, odd names, and the first and last dates that are allowed.
- **In Chromium:** photos of 10 MB and a byte more, an empty one, and SVG and HTML sent as photos. Four locales, and time zones from UTC−11 to UTC+14. 2,000 groups on one plot, whose screen took 13 s to draw (2 s for 200), and one payment for 4,000 birthdays, which took 3 s.
- **In scenes:** a raise left open over midnight or over a correction, an approval left open over a correction, a count for tomorrow's birthday before a raise, saving again after a two-minute outage, a reload in the count form, numbers such as "25,000" and "25.000", and a formula as a plot's name in the spreadsheet.

### Bugs
**1. The list of plots says "No trees left" of a plot whose trees are standing.**
- **Input:** at $0.50, $0.75 and $1.25, Group 1 is 1,000 trees planted on 2022-06-01, with an accepted 1st-birthday count of 0. Group 2 is its 1,000 replacements, planted on 2023-07-01, with accepted counts of 900, 850 and 800. All three are paid. Open Plots.
- **Right answer:** a status that's true of the plot, such as "Paid". It has 800 trees standing, and replanting after a failure is a case that the spec is written for.
- **What it did:** the row has Standing 800 and Status "No trees left". That also happens without replacements: a plot with a dead group of 10, and a group of 1,000 with 800 alive at its 3rd birthday, went from "Earned" to "No trees left" when the 800 were paid for.

### For the owner to decide
Each of these follows the notes or the ticket, and I saw each happen. The rates begin at $0.50, $0.75 and $1.25.

1. **Should someone who has left a partner to be an officer raise its rates alone?** One who had recorded 1,000 trees was promoted, set the partner's rates to $1,000, raised that group and set the rates back. It could then earn $3,000,000 in place of $2,500. Nothing came to Review, and only the plot's history tells of it. The same person may not approve that planting. A budget would have stopped this, but any officer can change the budget.
2. **Should a raise that was made by mistake be final?** With a 2nd rate mistyped as $90 for $0.90, a group of 800 standing trees could earn $73,200 in place of $1,920. The dialog does show the rise. But putting the partner's rate right doesn't help, and once a count is paid the group can't be returned or removed. Its 2nd birthday can only be accepted at $90 a tree.
3. **Should Review say when a planting would get higher rates for birthdays that have passed?** A raise never gives those, but a group with no count has two other ways to them. Each needs an approval. The officer is warned that the planting was recorded late, and is told nothing of the earlier rates.
   - 1,000 trees planted on 2024-02-01 were offered no raise in March 2027, when the rates became $0.60, $0.90 and $1.50. The partner removed the group and recorded it again, and its 3rd birthday was worth $1,500 in place of $1,250. Review didn't mention the removed group.
   - A group dated 2026-06-01 was raised, and then corrected to 2024-02-01. Its 3rd birthday, which had passed before the raise, earned $1,500.
4. **Should Review show the older group's counts beside its replacements?** A group had 1,000 of 1,000 alive at its 3rd birthday, and took 1,000 replacements dated the next day. The card gave only the older group's planting, so the officer couldn't see there that no gap had been counted. The plot then had 2,000 trees standing, and both groups earned.
5. **Should a plot be "Count overdue" while its partner can't hand one in?** With a late 1st-birthday count in review, the list of plots and the 2nd birthday's tile both say so, though the tile has no button and Next counts is empty.

## 2027-01-08, at 49791b8
I found no new bug. The code hasn't changed since the review above, so its bug is still open. I looked where that one didn't.

### What I tried
- **Accounts:** inviting an address that's taken, in capitals or disabled. Two admins removing each other at once, and a new ADMIN_EMAIL. Taking someone from their partner with a form open, and ending a session with one open, after which another partner signed in and pressed Back.
- **Saved data:** the first release's, with a photo, a payment and too many replacements, opened directly and by way of two later releases. The server refused to start on a log cut short, a missing folder with DATA_THERE, and a folder in use. The release before raises refused data that had one. I couldn't try out/backup, since `stet deploy docker` doesn't run in this copy of Stet.
- **Four callers at once:** 20,000 random changes to plantings, counts, rates, budgets and payments. None got a 500, and Committed, the overview, the ledger and the history agreed.
- **The page:** two officers editing one partner, rates such as "0.125" and "0,50", a payment left open over a taking back, a count with a photo refused and sent again with its reply lost, and a plot left open overnight. In Chromium, searching, sorting and downloading Grants, and the main screens at a phone's width.
- **Size:** 1,000 partners, 5,000 plots and totals of $96 trillion. The overview and the four tables each drew within a second, and Review in 2 s with 2,000 plantings. The payment dialog took 37 s to open with 15,000 birthdays owed to one partner, and then recorded them all.

### For the owner to decide
None of these breaks the notes, and I saw each happen. The rates are $0.50, $0.75 and $1.25, except in the first.

1. **Should one officer be able to go from nothing to a payment alone?** olga@example.com, who isn't an admin, added a partner at $10 a tree and invited olga+field@example.com to it. She recorded and counted 10,000 trees from that account, and approved, accepted and paid $100,000 from her own. README.md says that two accounts may be one person. Here nobody else had to let the second one in, and no screen says who invited it.
2. **Should Review say that something was returned before?** Only the plot's history does, so a partner can try again until another officer takes it.
   - A planting was returned with "I visited, and nothing is planted there", and sent again unchanged. A second officer's card looked like any new planting's.
   - A count of 800 was returned with "I visited, and 200 are alive", and handed in again as 800. The card didn't mention the return, and the second officer accepted it for $400.
   - A group was returned with "Never planted". The card for a count of its 1,000 replacements named that group, but didn't say that it was returned.
3. **Should a count that's too low be final once it's paid?** Of 1,000 trees, 80 were entered for 800, accepted and paid. A 2nd-birthday count of 780 was then refused, as more than 80. The group can earn $200 in all, in place of up to $2,000. Neither the count nor the payment can be put right.
4. **Should Review warn of the same planting twice?** Two people at one partner each recorded 1,000 Acacia on the same plot and day. With the first approved, the card for the second offered to commit another $2,500, and didn't mention it.
5. **Should a returned count's photo stay in view?** Once the partner had handed in another count, with no photo, neither the plot's screen nor Review showed the first one's. The history keeps the count's number and the reason, but shows neither its photo nor the day that it was made.
6. **Should people be able to change their name?** Nobody can once they've joined. Every admin that ADMIN_EMAIL adds is called "Admin", so two such people sign the history alike.

### Smaller things
- A plot's chart has eight colors, so Group 9's line and key look the same as Group 1's. Only each dot's tip tells them apart.
- Search in Grants found nothing for "$0.75" or for a payment's date, though rows showed both. Search in Plots found nothing for "Awaiting", though a row was marked "Awaiting approval".
