# Trees Still Standing

This is a web app for a conservation program that pays its planting partners for the trees that survive.

A **partner** records each planting on one of its plots. Trees that were planted together are a **group**, and the partner counts its survivors at its first, second and third birthdays. Trees that fill its gaps are a new group, with birthdays of their own. A **program officer** sets each partner's rates and budget, approves its plantings, accepts its counts and records what it's paid. Both see survival curves, what has been earned and what could still be earned, and a partner sees only its own.

NOTES.md has the rules in full.

## Its limits
- **Dates and counts are the partner's word.** Officers are warned of a planting that's recorded late, or twice on one plot. Only a visit can catch a false date, the same trees recorded differently or elsewhere, or replacements that are passed off as a first planting.
- **It records payments in US dollars, and doesn't send them.** One officer may accept a count and pay it, and a payment can't be undone or corrected.
- **A paid count that was too low caps its group for good,** since it can't be taken back and no later count can be higher.
- **An officer can raise a group's rates, but never lower them,** even after a typing mistake.
- **It takes two accounts for two people.** An officer who invites a second account of their own can go from planting to payment alone.
- **It sets no limit on what a partner stores,** so watch the disk.

## From a planting to a payment
You need Stet 56, and Node 22.15 or later. Start the server in this folder:

    ADMIN_EMAIL=you@example.com ADMIN_PASSWORD='a long password' stet run

Once it says that it's listening, sign in at http://127.0.0.1:8080 with that address and password. You're an admin, which is an officer who also gives out roles. The server saves in data/, and prints its mail instead of sending it.

1. **Add a partner.** In Partners, press "Add a partner". Name it Roots, give it 0.50, 0.75 and 1.25 for the three birthdays and a budget of 3000, and save.
2. **Invite someone to work for it.** In People, press "Invite someone". Enter Ann and ann@example.com, choose Roots as her partner, and press "Invite". The server prints a link. Open that in a private window, choose a password, and sign in there as Ann.
3. **Record a planting, as Ann.** In Plots, press "Add a plot", name it Ridge, and save. Press "Record a planting", enter Acacia, 1000 trees and the date 13 months ago, and save. The group says "Awaiting approval", and every figure is still zero.
4. **Approve it, as the admin.** In Review, its card says that it would commit $2,500.00 of the $3,000.00 that's left, and warns that it was recorded late. Press "Approve", and confirm. Ridge now has 1,000 trees standing, and could still earn $2,500.00.
5. **Hand in a count, as Ann.** On Ridge, the 1st birthday says "Count due". Press "Hand in a count", enter 800 trees alive, keep today's date, and press "Hand in".
6. **Accept it, as the admin.** In Review, its card says that it would earn $400.00, which is 800 trees at $0.50. Press "Accept", and confirm.
7. **Record the payment, as the admin.** In Grants, Roots is owed $400.00. Press "Record a payment", enter the reference TR-1, and press "Record $400.00".

Ann's 1st birthday now says "Paid". Her overview shows 800 trees standing, $400.00 earned and paid, and $1,600.00 that they could still earn. The 200 that died put $500.00 out of reach, so $2,000.00 of the budget is committed and $1,000.00 is left.

## What's proved
These hold for every change that the server can make, including any that's added later:
- A birthday is paid at most once, by an officer, for exactly its own accepted count times its rate. That payment and count then never change.
- A count is for the latest birthday that its trees had reached on its date. It's only accepted just as it was handed in, by an officer who didn't hand it in.
- A new or corrected planting awaits approval. Only an officer who didn't record or correct it can approve it, or raise its rates.
- A group begins at its partner's rates, and they never fall. A raise only reaches birthdays that are still to come.
- Replacements are dated later than the group that they replace, and are on its plot.
- No change takes what a partner has committed above its budget. Adding up the right groups for that is only tested.
- Only a partner's own people report its plots and trees, and only officers set its rates and budget.
- Each planting, correction, count, decision, raise and payment is kept for as long as its plot, with who made it and when.

These are proved of the code that decides or works them out:
- A group accepts no count that's higher than its planting or an earlier accepted count. Once it's approved and has no count waiting, it takes any that fits, though the server may refuse it for another reason, such as a date in the future.
- An approved group's earned, could still earn and out of reach add up to what it would earn if every tree lived, and none is below zero.
- A card in Review is made with every earlier return of its planting, or of its group's counts. A listed plot with a tree standing never has the status "No trees left".
- A stored plot, group or payment opens only for an officer or that partner's people. Asking for another partner's plot, group or photo gets the same refusal as asking for one that doesn't exist.

The proofs trust Stet's store, and its word for who is calling. The rules about changes say nothing of what an earlier release saved. Two proofs, about a count's id and a removed plot's history, rest on checks that are made on every call. `stet prove --list-claims` prints each claim.

## What's only checked or tested
Three rules aren't proved for every change, but the server saves nothing that breaks one. One gap takes one replacement, an officer works for no partner, and only an officer sets someone else's name.

These are only tested:
- The server takes each valid request, and its totals cover the right groups and payments. Random steps compare both with a plain model.
- The page shows the right figures, curves, due counts, warnings and history, and its tables can be searched. One test follows the example above.
- Nothing else in a reply, such as a name, a rate or an order, tells one partner about another. The id of a plot or group does show when it was made.
- The app rightly decides whether a date is in the future, whether a group has counts, and whether it ever had anything returned. The proofs take its word for those three.
- Accounts, out-of-date screens, people acting at once, crashes and older data are handled, and the server stays quick with thousands of groups.

## Putting it online
Stet's web pages are experimental. Run `stet release`, which proves, tests and builds the app, and add `--target x86_64-linux-gnu` if you're building on another kind of machine. Copy all of out/ to the server, and run it behind a proxy that handles TLS:

    HOSTS=trees.example.com SITE_URL=https://trees.example.com STET_BEHIND_PROXY=https \
    SMTP=mail.example.com:587 MAIL_FROM=trees@example.com DATA=/srv/trees \
    ADMIN_EMAIL=you@example.com ADMIN_PASSWORD='a long password' out/main

- It listens on 127.0.0.1:8080. Set PORT for another port, and HOST=0.0.0.0 if the proxy is on another machine.
- HOSTS lists the names that people call it by, with commas between them. It refuses any other, apart from an address or a local name such as localhost.
- With no proxy, as on a local network, set STET_BEHIND_PROXY to `none`. Passwords and cookies then travel unencrypted.
- SMTP is the mail relay, and SITE_URL is where a mail's links lead. If the relay needs a login, set SMTP_LOGIN to user:password@HOST. SMTP=log prints the mail instead.
- ADMIN_EMAIL has to be yours, since its mail can reset the password. Admins can demote or disable each other, and if none can sign in, a new address adds another.
- DATA has to be on a disk that lasts. After the first start, set DATA_THERE=1, so that the server won't start empty if that disk is missing.
- To back it up, stop the server, copy the whole DATA folder and start it again. Never copy the folder while the server is running. To restore it, start the server with DATA set to the copy.

Some copies of Stet also have `stet deploy docker`, which writes a Dockerfile, and `stet deploy backup`, which writes a tool that can copy a running server's data.

## Changing it
The server is in src/, the page is in site/src/, and share/ has what both use. Start with src/group.stet, which has the life of a count, and src/approving.stet, which has that of a planting. src/state.stet has the tables and lists their rules, and src/rules/ has a file for each section of those. src/access.stet says who may see what, and src/portfolio.stet works out the figures. AGENTS.md has the conventions.

To check a change, run `stet prove --thorough` and then `stet test --thorough --scripts`, which also needs Python 3.9 or later. Run `stet accept` if it changes a saved type.

The page uses Stet's own parts, and draws its own charts, since there's no part for them. It leaves out `uploads`, because a photo has to be saved with its count, and `combobox`, because its only choices are short lists. A raise's three birthdays are a plain list and not a data table, since there's nothing to sort or filter.
