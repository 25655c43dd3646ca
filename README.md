# Yours, Mine or Ours

A household expense app for two. Each partner enters purchases privately, or imports a bank statement, and puts some forward with a split, which the other accepts or counters. Up to 200 can be put forward, deleted or accepted together. You're warned if your partner has already put forward one with the same date and price. After three agreements on one split for a category, the app suggests a standing rule for both to sign. What a rule settles is open to question for a week, and then binds. A monthly page has one figure for who owes whom, shows how it adds up, and records repayments and what was taken back.

    stet run --watch    # serves it at http://127.0.0.1:8081, with no settings or data
    stet prove
    stet test --scripts # needs Node 22.15 or later, Chromium and Python 3

Create two accounts, in two browsers. `stet run` prints the codes that it would mail. Then have one invite the other's address, and confirm once the other has accepted. A server can hold many households, and has no admin. An invitation isn't mailed, but is shown to whoever signs in with that address. A household can't be ended, its currency can't be changed, and an account can't be deleted. NOTES.md has the other rules.

## Importing a statement
Choose your bank's file on the Private screen. It's read in your browser, and the server is only sent the date, description and amount of each row that's spending.
- **The file** is CSV in UTF-8, with a header row first, and commas or semicolons. It has at most 1,000 rows under the header, not counting blank lines, and 1 MB (1,000,000 bytes). Any other is refused with a reason.
- **A row** is unusable if it has more cells than the header. But a separator that adds a blank cell to the end of every row except the header is ignored, and lines with fewer cells than the header play no part in deciding that. In such a file, a row is unusable if its amount and the next cell, joined by that separator, would read as one amount. So there `-1,200.00` isn't taken for 1.00, but a true -1 beside a balance of 200.00 is unusable too, and you have to type it in.
- **That can't catch** an unquoted `-1,200.00` in a row that leaves out a later cell and so has no more cells than the header. Under `Date,Details,Amount,Balance`, `01/02/2027,Rent,-1,200.00` is a purchase of 1.00. Nor can it catch a comma in an earlier cell that pushes another number into the amount's place, if the row still seems to have the right number of cells. So check the preview.
- **A date** is three numbers with `/`, `-` or `.` between them, in the order that you choose. Its year has four digits, and it's from 2000 to today.
- **An amount** is from 0.01 to 1,000,000, with a decimal point or comma, and any sign in front. It may have thousands separators where they belong, as in 1,234.50, 1.234,50, 1 234,50, 1'234.50 or 1,23,456.50. Nothing is rounded, so 1.005 is unusable, and so is an amount with a currency symbol or brackets.
- **A description** is trimmed and cut to 80 characters, and can't be blank.
- **An import is refused** if you'd have over 20,000 private purchases, or have imported over 40,000 rows in all. Deleting a purchase doesn't make its row new again, or give back any of the 40,000.
- **Your own cards aren't told apart.** If two of them each have a 3.50 coffee with the same description on one day, the second file shows it as already imported, and you have to type it in. One set of choices is remembered too, so you make them again when you change banks.

## Possible repeats
A joint bill can turn up in both partners' statements. If your partner has put forward a purchase with the same date and price as one of yours, then the preview, your private list and both dialogs for putting forward name theirs. Such a row starts unticked, and "Only possible repeats" filters your list to them. If you've each put one forward, an offer on either that waits for you names the other, on its card and when you're asked to accept it. It's only a warning. There's none for what your partner still keeps private, or if your banks give the payment different dates.

## What it doesn't protect you from
- **Anyone may join.** Each account is limited, but a script with several of them, or with long conversations on many purchases, can fill the server and stop everyone from saving.
- **Whoever runs the server can read its files,** which aren't encrypted, and so can read every private purchase. Its log also shows when someone adds or imports one. That matters most if it's one of the partners.
- **A purchase that's typed in afresh is a new purchase.** So a buyer who takes back a disputed one can type it in again, or import a row for it, and a rule will settle it. Their partner then has a new week to question it.

## What's proved
- **Nobody else can look up your private purchases or imports, even in a total.** They get the same answer or refusal whatever you've kept private, imported or chosen for your files. For their own private list, it's only proved that it can't show a purchase of yours. That it has no hint of one, such as a count, is tested.
- **Saving doesn't give them away either.** Adding, editing or deleting a private purchase changes nothing else, and importing changes nothing that your partner sees. When someone else acts on a purchase, an import, an invitation, a rule or a repayment, the result is the same whatever you've kept private.
- **A purchase is either private or put forward.** Putting forward and taking back move just those that were named, unchanged. Only a purchase's buyer can do that, and nobody can alter it in between.
- **A preview can't import a row twice.** An import is refused if a row like a ticked one has been imported since its preview. One that succeeds adds a private purchase for each ticked row, and remembers just those rows, for good. Which rows count as alike, and so which ones a preview calls already imported and lets you tick, is only tested.
- **Just the possible repeats are marked.** A purchase in your private list has a mark exactly when your partner has put forward one with its date and price, and the mark names one of those. The same goes for a new row at the time that its preview opens, unless it names a purchase of your own with that date and price. An offer has a mark exactly when it waits for you and whoever didn't pay for it has put forward a purchase with its date and price, and the mark names one of those. No move and no month's figure looks for repeats. That the page shows the marks, says who paid, and still lets you send or accept, is only tested.
- **Acting on several changes just those that were listed, on their terms.** It only succeeds if each purchase or offer is as it was listed. What's put forward counts at the split of the rule that it was listed with, or else waits at your percentage. What's accepted is agreed at the listed offer. Every other rule here holds of these moves too.
- **Two shares add up to the price exactly,** and neither is negative. An offer gives you the amount that you sent, or your percentage to within a cent. Whoever didn't pay is never asked for more than their percentage.
- **No standing rule applies until both have signed it,** and then only to its own category and split. Signing touches no rule but one with the terms that were sent. Nobody can sign for their partner, erase a signature or change a rule's terms. An ended rule is saved with who really ended it, and when.
- **Any other split takes one partner's offer and the other's acceptance.** You can't accept an offer that has changed since your page showed it.
- **A split that counts keeps counting** until both agree on another, or its buyer takes the purchase back and leaves a record. The one exception is that for a week (168 hours) after a rule settles a purchase, whoever didn't pay takes it out of the figure by proposing another split. The page is told to warn of just those proposals. Your first screen is sent just the purchases that are in that week, each with its deadline.
- **No rule settles a purchase that was taken back,** even after it's edited. It only counts again once one partner accepts the other's offer.
- **A record is true, and it stays.** It has who took the purchase back and when, the purchase and the shares that counted, and nothing else. There's none for a purchase that wasn't counting, and nobody can change or remove one. A month's page is sent all of that month's records, and no others.
- **The page asks before it consents for you.** It only accepts a single offer or an invitation, signs a rule, confirms a partner or answers a repayment after a yes in a dialog. What each dialog says is only tested, and so is that accepting several offers takes a yes.
- **A conversation is never rewritten.** Each move saves one step, which says who made it, what it was and when. No offer is saved unless its answer would fit within 100 steps. Taking the purchase back erases them all.
- **Only its receiver can confirm a repayment, or say that it didn't arrive,** and neither answer can be changed. An answer changes just the repayment that it names. Its sender's first screen is sent each one that didn't arrive. Only its sender can remove it, unless the receiver recorded it less than 15 minutes ago. It's saved with the month and amount that were sent, as coming from whoever the page showed as owing.
- **A household takes a yes from both.** Only whoever is invited can accept, and only the inviter can then begin the household, with that person and in the invitation's currency. Each yes is refused unless it has the other's true address and that currency. Nobody outside a household can change its purchases, rules or repayments, and nobody can set another's name or address, or change their own address.
- **A month's page is sent each of its agreed purchases and repayments once,** and none from another month or household. Its figure is what you paid for those, less your shares, and adjusted by the confirmed repayments. What one partner is owed, the other owes. The list of unsettled months has the same figures, and leaves out only those that are zero.

### Where the proofs stop
- Apart from the one about dialogs, they're about what the server's functions return and save, in calls that don't panic. They take Stet's store, sign-in and page runtime on trust, and with them that a refused change saves nothing.
- They don't show that accepting one offer leaves the other offers alone.
- The proofs of privacy don't see a refusal by the store's limits. That a full private list doesn't hinder a partner is only tested.
- The proofs of privacy name each route, and a test fails if one is left out. It excuses the routes for accounts and passwords, and Stet's own, such as live updates.
- They say nothing of timing. They take new ids as given. The compiler checks that those all come from src/ids.stet, which is tested to show only when each was made.
- They take it as given which spellings are the same email address, and they go by the server's clock.
- The rules about changes don't vouch for rows that an earlier build saved.

## What's only tested
- Everything that the page draws or sends, and the spreadsheet. src/phone.tests measures the screens at 390 pixels, with names of 40 wide letters, and the preview, the marks, the question about an offer and the dialogs about several with descriptions of 80 too.
- Reading a bank's file, each row's starting tick and category, and that a good import is accepted.
- That Cancel doesn't close a form or a preview whose save is on its way. If a reply is lost and the outage lasts over 30 seconds, Stet lets a dialog be closed, though its save may have been made.
- That acting on several is accepted when nothing has changed, is refused if a rule has come into force, and leaves the same order and suggestions as acting on each in turn. src/several.tests plays both ways at random, and compares them.
- That any address that can join can be invited, and that a lookalike of it isn't shown the invitation.
- That a fair pairing goes through, and what cancels an acceptance. src/pairing.tests plays four people at random against a plain model.
- That a fair move is accepted, that a signature or a repayment is saved at all, and that a signed rule does settle what it covers. src/routes.tests plays random moves against a plain model. It also covers taking turns, the limits on a repayment, and undoing one in time. That a buyer can't use up the steps that their partner needs to question a purchase is only tested too.
- Which rule is suggested, and how the saved offers, conversations and rules are listed for each partner.
- That your private list leaves out none of your purchases.
- That headers, ids, live updates and the routes for accounts give away no private purchase. The tests hide an added, an imported, an edited and a deleted one, and one that was taken back, while a rule would cover them. Setting a password by a mailed link is only tried with an added one, and for a stranger's account.
- That one household can't read another's rules or repayments by any other query, or an invitation to someone else.
- Old screens, two people acting at once, lost replies and crashes. test/five_years.sh runs 3,000 purchases through the built server, test/full_list.sh fills a private list, and test/full_imports.sh imports 40,000 rows, puts 20,000 forward and marks as many repeats, both private and offered. slow/full_records.sh, which is run by hand, fills a household's records.

## What's checked as it runs
The store refuses a write that would put someone in two households, give a category two rules at once, or go over the limits on rows in NOTES.md. It also checks the proved rules in src/state.stet again at each write, and a new build doesn't start unless every purchase and record is filed under its owner.

## Reading the code
- share/ has money, splits and a statement's rows, which both the server and the page use.
- src/model/ has the negotiation, the suggestions, the month's figure and an import's preview, as plain functions.
- src/state.stet has the tables and the rules for every change, which src/consent.stet spells out. src/access.stet says who may see what. Most other files in src/ export what the page calls.
- src/secrecy.stet and the files that end in _spec.stet never run. They say what's proved of privacy, of pairing, of each move, of several at once, of an import, of possible repeats and of a month.
- site/ is the page, which starts in site/src/app.stet. site/src/bank_file.stet reads a bank's file.

The page uses Stet's look, data table, dialogs, menus, toasts, file button, avatars, icons and relative times. It leaves out tabs, since each screen has an address of its own, and the combobox, since a select suits 14 fixed categories. It has no tooltips or shortcuts, since nearly every button has its words on it, and it's meant for a phone as much as a desk. Offers stay cards, over the data table's search and selection. A file isn't uploaded, so it needs no queue, and the preview keeps its own ticks, since the table's would be cleared by its filter. The bars are drawn by hand, since Stet has no part for charts.

## Putting it online
Stet's pages are experimental.

Back up before upgrading, since an earlier build may refuse this one's data. This build reads all of theirs. If it's from a build that kept no records, it can't tell which purchases that had taken back, or who recorded its repayments. So those purchases count as new, and those repayments, once confirmed, are only their sender's to remove.

For a hosting service, run `stet release --verify --target x86_64-linux-gnu` and then `stet deploy docker`, which adds a Dockerfile and out/backup. Ship everything in out/, and give it these settings. `stet doc DEPLOY BACKUPS` has the rest.
- HOST=0.0.0.0 serves other machines, and PORT is 8080 by default. HOSTS lists the names that people call it by, separated by commas, such as notes.example.com or a router's nas.lan or nas.fritz.box. The server refuses any other, apart from an address or a local name such as localhost.
- STET_BEHIND_PROXY=https says that a proxy in front of it handles TLS. With no proxy, as on a local network, set it to `none`. Passwords and cookies then travel unencrypted.
- DATA is the folder that it saves in, which has to be on a disk that lasts. After the first start, set DATA_THERE=1, so that it won't start empty if that disk is missing. Back it up with `out/backup --from FOLDER --to NEW_FOLDER`, and never with cp.
- SMTP is the mail relay's HOST:PORT, and SMTP_LOGIN is user:password@HOST if it needs a login. MAIL_FROM is the sender's address, and SITE_URL is where a mail's links lead.
