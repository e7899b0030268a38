# Reviews

## 2027-01-08, at ece564d
One small bug. I found no lost data, no wrong amount and no way into another partner's records.

### What I tried
- **On the built server:** a visitor, an unplaced person and another partner asking for a plot, its history, its photo and a raise. Two officers at once approving and raising against one budget, accepting one count and paying it while it was taken back. A count racing replacements, a repeated request, a kill and restart, odd names, and the first and last dates that are allowed.
- **In Chromium:** photos of 10 MB and a byte more, an empty one, and SVG and HTML sent as photos. Four locales, and time zones from UTC−11 to UTC+14. 2,000 groups on one plot, whose screen took 13 s to draw (2 s for 200), and one payment for 4,000 birthdays, which took 3 s.
- **In scenes:** a raise left open over midnight or over a correction, an approval left open over a correction, a count for tomorrow's birthday before a raise, saving again after a two-minute outage, a reload in the count form, numbers such as "25,000" and "25.000", and a formula as a plot's name in the spreadsheet.

### Bugs
**1. The list of plots says "No trees left" of a plot whose trees are standing.**
- **Input:** at $0.50, $0.75 and $1.25, Group 1 is 1,000 trees planted on 2022-06-01, with an accepted 1st-birthday count of 0. Group 2 is its 1,000 replacements, planted on 2023-07-01, with accepted counts of 900, 850 and 800. All three are paid. Open Plots.
- **Right answer:** a status that's true of the plot, such as "Paid". It has 800 trees standing, and replanting after a failure is a case that the spec is written for.
- **What it did:** the row has Standing 800 and Status "No trees left". That also happens without replacements: a plot with a dead group of 10, and a group of 1,000 with 800 alive at its 3rd birthday, went from "Earned" to "No trees left" when the 800 were paid for.

### For the owner to decide
Each of these follows the notes or the ticket, and I saw each happen. The rates begin at $0.50, $0.75 and $1.25.

1. **Should someone who has left a partner to be an officer raise its rates alone?** One who had recorded 1,000 trees was promoted, set the partner's rates to $1,000, raised that group and set the rates back. It could then earn $3,000,000 in place of $2,500. Nothing came to Review, and only the plot's history tells of it. The same person may not approve that planting. A budget would have stopped this, but any officer can change the budget.
2. **Should a raise that was made by mistake be final?** With a 2nd rate mistyped as $90 for $0.90, a group of 800 standing trees could earn $73,200 in place of $1,920. The dialog does show the rise. But putting the partner's rate right doesn't help, and once a count is paid the group can't be returned or removed. Its 2nd birthday can only be accepted at $90 a tree.
3. **Should Review say when a planting would get higher rates for birthdays that have passed?** A raise never gives those, but a group with no count has two other ways to them. Each needs an approval. The officer is warned that the planting was recorded late, and is told nothing of the earlier rates.
   - 1,000 trees planted on 2024-02-01 were offered no raise in March 2027, when the rates became $0.60, $0.90 and $1.50. The partner removed the group and recorded it again, and its 3rd birthday was worth $1,500 in place of $1,250. Review didn't mention the removed group.
   - A group dated 2026-06-01 was raised, and then corrected to 2024-02-01. Its 3rd birthday, which had passed before the raise, earned $1,500.
4. **Should Review show the older group's counts beside its replacements?** A group had 1,000 of 1,000 alive at its 3rd birthday, and took 1,000 replacements dated the next day. The card gave only the older group's planting, so the officer couldn't see there that no gap had been counted. The plot then had 2,000 trees standing, and both groups earned.
5. **Should a plot be "Count overdue" while its partner can't hand one in?** With a late 1st-birthday count in review, the list of plots and the 2nd birthday's tile both say so, though the tile has no button and Next counts is empty.
