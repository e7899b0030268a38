# Trees Still Standing

A web app for a conservation program that pays its planting partners for the trees that survive.

- **Partners** record their plots and plantings, and hand in a count, with a photo if they like, at each group's first, second and third birthday. Trees that fill gaps are a new group, with birthdays of their own.
- **Program officers** agree each partner's rates, accept or return the counts, and record payments.
- **Both** see survival curves, the counts that are due, and what has been earned, paid and could still be earned. A partner sees only its own.

NOTES.md has the rules, and the questions that the brief leaves open.

## Starting it

    ADMIN_EMAIL=you@example.com ADMIN_PASSWORD='a long password' stet run --watch

That needs Node 22.15 or later. Sign in at http://127.0.0.1:8081, add a partner, and invite someone to it from People. `stet run` prints the mail, with their link. People can also join by themselves, and wait to be placed with a partner. Admins give out roles, and can demote or disable each other.

To check a change, run `stet prove --thorough` and `stet test --thorough --scripts`. Run `stet accept` if it changes a saved type.

## What's proved
For every mutation, including any that's added later (`State.rules` in src/state.stet):
- A birthday is paid at most once, by an officer, to the group's partner, for exactly its own accepted count times its rate. The payment and that count then never change.
- A count is only accepted by an officer who didn't hand it in, and just as it was handed in.
- No count is handed in with a date that's before its birthday, or in the future.
- Replacements are dated later than the group that they replace, and are on its plot.
- Only a partner's own people change its plots and plantings, or hand in its counts. Only officers set rates and place people.
- A group keeps the rates that it began with, and its planting can't change while it has a waiting or accepted count.

For the functions that decide (src/group.stet, src/earnings.stet, src/access.stet and share/birthday.stet):
- The check of a count passes exactly those that are no more than the planting and every accepted count, are for a later birthday, and were made at that age. Accepting a count keeps a group's counts from rising. A group's type also checks that whenever any other code changes it.
- A birthday falls a whole number of years after the planting date that it's worked out from.
- What a birthday "could still earn" is the most that a count could now earn for it.
- A stored plot, group or payment opens only for an officer or that partner's people. The compiler checks that only the rules have another way to look inside one.

The proofs trust Stet's store. They can't show that a date or a count is true.

## What's only tested
- Everything on the page, and the adding up behind it: totals, curves, what's due, the history and the spreadsheet.
- That no reply, refusal or photo tells one partner about another. Ids do show roughly when a record was made.
- Which day counts as today, and the wording of refusals.
- Out-of-date screens, people acting at once, lost replies, crashes and restarts.
- Joining, signing in and giving out roles.

## Reading the code
Start with src/group.stet, which has the life of a count. src/state.stet and src/rules.stet have the tables and their rules, src/access.stet says who may see what, and src/portfolio.stet works out the figures. The page is in site/src/, and share/ has what both sides use. src/cast.tests has the people and trees that most tests start from.

The page uses Stet's look, data tables, dialogs, menus, tabs, toasts, tooltips, icons and zoomable picture. It draws its own charts, since there's no part for them. It leaves out `uploads`, which sends each file by itself, because a photo has to be saved with its count. It leaves out `combobox`, since its only choices are short lists of roles and partners.

## Putting it online
Stet's pages are experimental, and `stet doc KNOWN.pages` lists their known bugs.

For a hosting service, run `stet release --verify --target x86_64-linux-gnu` and then `stet deploy docker`, which adds a Dockerfile and out/backup. Ship everything in out/, and give it these settings. `stet doc DEPLOY BACKUPS` has the rest.
- HOST=0.0.0.0 serves other machines, and PORT is 8080 by default. HOSTS lists the names that people call it by, separated by commas, such as notes.example.com or a router's nas.lan or nas.fritz.box. The server refuses any other, apart from an address or a local name such as localhost.
- STET_BEHIND_PROXY=https says that a proxy in front of it handles TLS. With no proxy, as on a local network, set it to `none`. Passwords and cookies then travel unencrypted.
- DATA is the folder that it saves in, which has to be on a disk that lasts. After the first start, set DATA_THERE=1, so that it won't start empty if that disk is missing. Back it up with `out/backup --from FOLDER --to NEW_FOLDER`, and never with cp.
- ADMIN_EMAIL and ADMIN_PASSWORD add an admin. Use an address that's yours, since its mail can reset the password. If no admin can sign in, a new address adds another.
- SMTP is the mail relay's HOST:PORT, and SMTP_LOGIN is user:password@HOST if it needs a login. MAIL_FROM is the sender's address, and SITE_URL is where a mail's links lead. To try a built server on your own machine, SMTP=log prints the mail instead.
