# Trees Still Standing

A web app for a conservation program that pays its planting partners for the trees that survive.

- **Partners** record their plots and plantings, and hand in a count, with a photo if they like, at each group's first, second and third birthday. Trees that fill gaps are a new group, with birthdays of their own.
- **Program officers** agree each partner's rates and budget, approve or return its plantings, accept or return the counts, and record payments. A planting takes no count, and is in no figure, until it's approved. When a partner's rates rise, they can pass that on to a group's birthdays that are still to come.
- **Both** see survival curves, the counts that are due, and what has been earned, paid and could still be earned, and how much of a budget is committed and left. A partner sees only its own.

One gap takes one replacement, but **the dates are the partner's word.** Replacements that are dated after a count which included them, or recorded as a first planting, get past that rule. The officer is warned of a planting that was recorded or corrected more than 90 days after its date, and only a visit can tell more.

Review also shows what was returned before, and warns when another group on the plot has the same date, number of trees and species. Neither stops a decision, and **they can't catch trees that are recorded differently or on another plot.**

It has three other limits:
- **A mistyped raise can't be lowered.** Putting the partner's rate right doesn't change a group that has been raised.
- **A paid count that was too low caps its group for good.** It can't be taken back, and no later count can be higher.
- **An officer who invites a second account of their own can go from planting to payment alone.** The app takes two accounts for two people.

NOTES.md has the rules, and any question that the brief leaves open.

## Starting it

    ADMIN_EMAIL=you@example.com ADMIN_PASSWORD='a long password' stet run --watch

That needs Node 22.15 or later. Sign in at http://127.0.0.1:8081, add a partner, and invite someone to it from People. `stet run` prints the mail, with their link. People can also join by themselves, and wait to be placed with a partner. Admins give out roles, and can demote or disable each other.

To check a change, run `stet prove --thorough` and `stet test --thorough --scripts`, which also needs Python 3.9 or later. Run `stet accept` if it changes a saved type.

## What's proved
For every mutation, including any that's added later (`State.rules` and `State.invariants` in src/state.stet):
- A birthday is paid at most once, by an officer, to the group's partner, for exactly its own accepted count times its rate. The payment and that count then never change.
- A count is only accepted by an officer who didn't hand it in, and just as it was handed in. Only its partner withdraws it, and only an officer returns it.
- Every new or corrected planting awaits approval. Only an officer who didn't record or correct it approves it, and replacements can't be approved while the group that they replace isn't. Only an officer returns a planting, and only its partner sends it again.
- A group keeps each approval, return and sending again, with who did it and when.
- No change takes a partner's Committed above its budget, or sets the budget below Committed. That Committed adds up the right groups is only tested.
- While its group exists, a count is never edited or dropped, and no other count in that group gets its id.
- A removed group is kept just as it was, with who removed it and when. It's only erased when its plot is removed. The plot can't be removed if the group was ever raised, or ever had its planting or a count returned.
- Each planting, correction, count, decision and payment bears the name of whoever recorded it, and the time. A planting only changes by a correction, which keeps what it was before.
- A count is for the latest birthday that its trees had reached on its date, which isn't in the future.
- Replacements are dated at least a day after the group that they replace, and are on its plot. No group changes its plot or what it replaces.
- A group is on a plot of its own partner's. Plots and people are only given to a partner that exists, and no partner is removed.
- Only a partner's own people change its plots and plantings, or hand in its counts. Only officers set rates and budgets, and place people.
- A group begins at its partner's rates, and its rates never fall. Only an officer who didn't record or correct it raises them, while it's approved, and only to its partner's at that time.
- A raise skips any birthday that has come in UTC, or has a waiting or accepted count. But a later correction keeps the raised rates, even if its new date puts their birthdays in the past.
- Each raise is kept, with the old and new rates, who made it and when.
- A planting can't change while it has a waiting or accepted count. It only gains trees while its rates, as raised, are its partner's.

For the life of a planting and a count (src/approving.stet, src/group.stet, src/gaps.stet and share/birthday.stet). This list and the next say what one group allows. The server may still refuse for another reason, such as the budget, a date in the future or an out-of-date screen.
- A planting can be approved exactly when it's awaiting that, the officer didn't record or correct it, and it replaces no unapproved group.
- It can be returned exactly when it isn't returned already and has no waiting or accepted count. It can be sent again exactly when it's returned.
- An approved group with no count waiting takes a count exactly when that count fits. To fit, it has to:
  - be no more than the trees planted, or than any accepted count;
  - leave room for the replacements that were planted by its day;
  - be for a later birthday than any accepted count, and be made at that age.
- A waiting count can be accepted exactly when it still fits, and the officer didn't hand it in. So a group's accepted counts never rise.
- A group with a gap for each of its replacements takes more exactly when there are gaps for those too. That means that its replacements add up to no more than its planting, and each waiting or accepted count still leaves room for them. That these checks are given the right replacements is only tested.
- A birthday falls a whole number of years after the planting date that it's worked out from.

For a raise (src/raising.stet):
- A group offers an officer one exactly when it's approved, they didn't record or correct it, and its partner has a higher rate for a birthday that's still to come. Each such birthday takes that rate, and the others keep theirs.
- A group takes an officer's raise exactly when it offers them one. Its rates, and what it could still earn, then rise just as the offer says. What it has earned doesn't change.
- That only officers are shown the offer, and that one which has since changed is refused, are only tested.

For Review (src/review/):
- The card that's made for a count has each of its group's counts that was returned or taken back, with the reason and the time. The card for a planting has the reason and the time of each of its returns.
- That Review is given those cards and draws them is only tested. So are the returns' order, the officers' names and the cards' other warnings.

For the totals (src/earnings.stet, src/milestones.stet, src/portfolio.stet, share/funds.stet and share/totals.stet). The proofs cover how a figure is worked out. That an approved group's figures reach the screens, and the amount and status shown for each birthday, are only tested.
- An unapproved group commits nothing, and is sent to the page with no totals, birthdays or points for a curve.
- An approved group commits what it has earned, plus its standing trees times the rates of the birthdays after its latest accepted count. That covers all that it has earned and could still earn.
- Handing in, accepting, returning or withdrawing a waiting count never makes a group commit more, though taking back an accepted one can. Left is the budget less Committed.
- An approved group has earned its accepted counts times their rates. It could still earn its standing trees times the rates of its later birthdays that aren't missed. No count could earn more than that, except one that has already been made for a missed birthday.
- Earned, could still earn and out of reach add up to what an approved group would earn if every tree lived.
- A birthday that's still to be counted is missed exactly when the next has come, and it has no count that's waiting or shown as returned. Which count is shown as returned is only tested.
- In the list of plots (src/plots.stet), one whose Standing is above zero never has the status "No trees left". Apart from that, the status that's worked out for a plot is the most pressing of its birthdays'. That the list shows that one is only tested.
- Earned, paid, owed, could still earn and out of reach are never below zero, and no more trees stand than were planted. That holds for a group, a plot and the overview.

For who sees what (src/privacy.stet and src/access.stet):
- A stored plot, group or payment opens only for an officer or that partner's people. The compiler checks that only the rules, the invariants and the store's indexes have another way to look inside one.
- The compiler doesn't guard a partner's name, rates and budget, or what the store's indexes hold, such as its Committed. `access.funds` gives the screens their Budget, Committed and Left, and is proved to answer only an officer or that partner's people. That no query reads any of these another way is only tested.
- A partner's list of plots has all of its own, and no others.
- Looking up another partner, or its plot, group or photo, gets the same refusal as one that doesn't exist.

Three questions are answered by the same code for the rules and for the app, so a mistake there would get past the proofs. They're only tested: whether a date is in the future, whether a group's counts stop its planting being changed or returned, and whether a removed group ever had anything returned.

The proofs trust Stet's store, and its word for who is calling and in what role. They can't show that a date or a count is true, that trees which were recorded as a first planting aren't really replacements, or that two accounts are two people. The rules about changes say nothing of what an earlier release saved.

## What's checked as it runs
- The rules for every mutation are checked again at each change, which saves nothing if it breaks one. Three more are only checked that way: that only an officer sets someone else's name, that an officer isn't placed with a partner, and that no change gives a group more replacements than gaps. What an earlier release saved beyond that may stay, but not grow.
- A group's type checks that its accepted counts never rise, and that it only has a waiting or accepted count while it's approved, whichever code changes it.
- A count's id is random, and each hand-in checks that it's new to the group. The proof about ids rests on that check.
- Removing a plot checks that none of its removed groups is left behind. The proof that they keep their plot rests on that check.
- A new release doesn't start on a group, removed or not, that isn't on its own partner's plot, a plot or placement whose partner is missing, a payment that wasn't earned, or a partner that's over its budget.

## What's only tested
- That the server accepts a valid request, and that its totals cover the right groups and payments. src/portfolio.tests compares both with a plain model, for approvals, budgets, raises, replacements, corrections, removals, counts and payments.
- What Review's cards say of returns, and of the same planting twice. src/review/random_steps.tests compares the page with a plain record of random steps.
- That each table's search finds a row by all that it shows (src/search.tests).
- Everything on the page, and the curves, what's due, the order of Review, the officer's warnings, the history, the ledger, the spreadsheet and the list of partners.
- That nothing else in a reply or a refusal tells one partner about another, such as a number or an order. The id of a plot or group does show when it was made, and whether another record was made in the same millisecond.
- That a planting or a payment isn't dated in the future, that a payment isn't dated before its count, that names differ, and that a group's number isn't used again.
- Which day counts as today, and the wording of refusals.
- Out-of-date screens, such as a decision on a planting that has since changed, people acting at once, lost replies, crashes and restarts.
- That data from before approvals opens with its groups approved and no budgets, and that those can be raised (src/old_data.tests).
- That the server answers each screen quickly, with 2,000 groups on one plot, 1,000 removed from another, 2,000 awaiting approval on a third, 1,000 raised on a fourth, 400 returns of one group on a fifth, and 500 other plots (test/large.py).
- Joining, signing in, invitations and giving out roles.

## Reading the code
Start with src/group.stet, which has the life of a count, src/approving.stet, which has that of a planting, src/gaps.stet, which limits replacements, and src/raising.stet, which raises rates. src/state.stet and src/rules/ have the tables and their rules, src/access.stet says who may see what, and src/portfolio.stet works out the figures. The page is in site/src/, and share/ has what both sides use. src/cast.tests has the people and trees that most tests start from.

The page uses Stet's look, data tables, dialogs, menus, tabs, toasts, tooltips, icons and zoomable picture. It draws its own charts, since there's no part for them. It leaves out `uploads`, which sends each file by itself, because a photo has to be saved with its count. It leaves out `combobox`, since its only choices are short lists of roles and partners. A raise's three birthdays are a plain list and not a data table, since each is a phrase with nothing to sort or filter.

## Putting it online
Stet's pages are experimental, and `stet doc KNOWN.pages` lists their known bugs.

For a hosting service, run `stet release --verify --target x86_64-linux-gnu` and then `stet deploy docker`, which adds a Dockerfile and out/backup. Ship everything in out/, and give it these settings. `stet doc DEPLOY BACKUPS` has the rest.
- HOST=0.0.0.0 serves other machines, and PORT is 8080 by default. HOSTS lists the names that people call it by, separated by commas, such as notes.example.com or a router's nas.lan or nas.fritz.box. The server refuses any other, apart from an address or a local name such as localhost.
- STET_BEHIND_PROXY=https says that a proxy in front of it handles TLS. With no proxy, as on a local network, set it to `none`. Passwords and cookies then travel unencrypted.
- DATA is the folder that it saves in, which has to be on a disk that lasts. After the first start, set DATA_THERE=1, so that it won't start empty if that disk is missing. Back it up with `out/backup --from FOLDER --to NEW_FOLDER`, and never with cp.
- ADMIN_EMAIL and ADMIN_PASSWORD add an admin. Use an address that's yours, since its mail can reset the password. If no admin can sign in, a new address adds another.
- SMTP is the mail relay's HOST:PORT, and SMTP_LOGIN is user:password@HOST if it needs a login. MAIL_FROM is the sender's address, and SITE_URL is where a mail's links lead. To try a built server on your own machine, SMTP=log prints the mail instead.
