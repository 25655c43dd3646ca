# Yours, Mine or Ours

A household expense app for two. Each partner enters purchases privately and puts some forward with a split, which the other accepts or counters. After three agreements on one split for a category, the app suggests a standing rule for both to sign. A monthly page has one figure for who owes whom, shows how it adds up, and records repayments.

    stet run --watch    # serves it at http://127.0.0.1:8081, with no settings or data
    stet prove
    stet test --scripts # needs Node 22.15 or later, Chromium and Python 3

Create two accounts, in two browsers. `stet run` prints the codes that it would mail. Then have one invite the other's address. A server can hold many households, and has no admin. NOTES.md has the rules in full, and the open questions.

## What's proved
- **Private purchases stay private.** Every query but your own private list gives the same answer, whatever private purchases anyone has. That list can only read rows that you own. That no *write* gives one away is only tested.
- **Two shares add up to the price exactly,** and neither is negative. Whoever didn't pay is never asked for more than their percentage.
- **No standing rule applies until both have signed it,** and then only to its own category and split. Nobody can sign for their partner, or change a rule's terms.
- **Any other split takes one partner's offer and the other's acceptance.** It then lasts until they agree on another, or the buyer takes the purchase back. A purchase can't be altered while it's put forward.
- **Only its receiver can confirm a repayment,** and then only its sender can remove it.
- **A household only comes from an accepted invitation,** and nobody outside it can change its purchases, rules or repayments.
- **A month's figure** is what you paid for its agreed purchases, less your shares, and adjusted by confirmed repayments. What one partner is owed, the other owes. Finding the rows to add up is only tested.

## What's only tested
- Everything that the page draws, and the spreadsheet.
- Which rule is suggested, and that a signed rule does settle what it covers.
- That the split which is saved is the one that was typed.
- That one household can't read another's rules or repayments, or an invitation to someone else.
- Old screens, two people acting at once, lost replies and crashes. test/five_years.sh runs 3,000 purchases through the built server.

The store checks on every write that nobody is in two households. Its files aren't encrypted, so whoever runs the server can read private purchases. That matters if it's one of the partners.

## Reading the code
- share/ has money and splits, which both the server and the page use.
- src/model/ has the negotiation, the suggestions and the month's figure, as plain functions.
- src/state.stet has the tables and the rules for every change, which src/consent.stet spells out. src/access.stet says who may see what, and src/secrecy.stet is the proof of privacy. Most other files in src/ export what the page calls.
- site/ is the page, which starts in site/src/app.stet.

The page uses Stet's look, data table, dialogs, menus, toasts, avatars, icons and relative times. It leaves out tabs, since each screen has an address of its own, and the combobox, since a select suits 14 fixed categories. It has no tooltips or shortcuts, since nearly every button has its words on it, and it's meant for a phone as much as a desk. The bars are drawn by hand, since Stet has no part for charts.

## Putting it online
Stet's pages are experimental.

For a hosting service, run `stet release --verify --target x86_64-linux-gnu` and then `stet deploy docker`, which adds a Dockerfile and out/backup. Ship everything in out/, and give it these settings. `stet doc DEPLOY BACKUPS` has the rest.
- HOST=0.0.0.0 serves other machines, and PORT is 8080 by default. HOSTS lists the names that people call it by, separated by commas, such as notes.example.com or a router's nas.lan or nas.fritz.box. The server refuses any other, apart from an address or a local name such as localhost.
- STET_BEHIND_PROXY=https says that a proxy in front of it handles TLS. With no proxy, as on a local network, set it to `none`. Passwords and cookies then travel unencrypted.
- DATA is the folder that it saves in, which has to be on a disk that lasts. After the first start, set DATA_THERE=1, so that it won't start empty if that disk is missing. Back it up with `out/backup --from FOLDER --to NEW_FOLDER`, and never with cp.
- SMTP is the mail relay's HOST:PORT, and SMTP_LOGIN is user:password@HOST if it needs a login. MAIL_FROM is the sender's address, and SITE_URL is where a mail's links lead.
