# Yours, Mine or Ours

This is a web app for two partners who are working out which expenses they share. Each of you enters purchases privately, and puts some forward with a split, which the other accepts or counters. When you've agreed on one split for a category three times, the app suggests a standing rule for you both to sign. A monthly page shows one figure for who owes whom.

## Try it
Run this in the project's folder. It needs no settings, and saves in the folder data/.

    stet run --watch

Open http://127.0.0.1:8081 in two browsers, one for Ann and one for Bo.

1. As Ann, press "Create an account". Enter `ann@example.com`, `Ann` and `a-long-password`, and press "Join". The terminal prints the code that it would have mailed, on the line after "Your code to join". Enter that, and press "Join" again. Then do the same as Bo, with `bo@example.com` and `Bo`.
2. As Ann, enter `bo@example.com` under "Their email", and press "Invite". An invitation isn't mailed, but appears on Bo's screen.
3. As Bo, press "Accept" and then "Move in". As Ann, press "Confirm" and then "Move in". You're now a household, in US dollars.
4. As Ann, enter `Market` and `80`, and press "Add privately". Bo can't see it yet.
5. Press "Put forward" beside it, and then "Send to Bo", which offers half each.
6. As Bo, open "To decide" and press "Counter". Enter `40` as your percentage, and press "Send to Ann".
7. As Ann, open "To decide", and press "Accept" and then "Agree".
8. Open "Month" in both browsers. Ann's page says **Bo owes you $32.00**, and Bo's says **You owe Ann $32.00**.

## What else it does
- **A standing rule** settles a purchase at once, if it's put forward at the rule's split. Whoever didn't pay then has a week to question it.
- **"Settle up"** records a repayment. The money itself moves outside the app.
- **You can take back** a purchase that you paid for. If it was counting, its month keeps a record of that.
- **You can import your bank's statement** on the Private screen. It has to be a CSV file in UTF-8, with a header row, commas or semicolons, and at most 1,000 rows and 1 MB. Your browser reads it, and only sends the server the date, description and amount of each row that's spending. You see a preview before any is saved.
- **You can tick up to 200 purchases,** and put them forward, delete them or accept them together.
- **A possible repeat is marked,** in case a joint bill is in both of your statements. That's a purchase with the same date and price as one that the other partner has put forward. The mark is only a warning, and "Only possible repeats" filters your private list by it.

NOTES.md has the other rules, such as which dates and amounts a file may have.

## Its limits
- **Anyone may join.** A server holds many households, and has no admin. Each account is limited, but a script with several of them, or with long conversations on many purchases, can fill the server and stop everyone from saving.
- **Whoever runs the server can read every private purchase,** since its files aren't encrypted. A deleted private purchase can still be read in them, and the log shows when someone adds or imports one. That matters most if it's one of the partners.
- **A household is for good.** It can't be ended, its currency can't be changed, and an account can't be deleted.
- **A purchase that's typed in afresh is a new purchase.** So a buyer who takes back a disputed one can enter or import it again, and a rule will settle it. Their partner then has a new week to question it.
- **A repeat isn't marked** if your banks give the payment different dates, or while your partner keeps theirs private.
- **A file with the same headings is read by your last choices, without asking.** If another bank has the month first, or spending positive, change the choices above the preview.
- **Your own cards aren't told apart.** If two of them each have a 3.50 coffee with the same description on one day, the second file shows it as already imported, and you have to type it in.
- **An unquoted comma can shift a row's cells.** That's missed if the row still seems to have the right number of them, so check the preview. Under `Date,Details,Amount,Balance`, the row `01/02/2027,Rent,-1,200.00` is a purchase of 1.00.
- **A closing line such as `Closing balance,100.00,` under three columns** leaves the rows that end with a comma unusable. Delete that line from the file.
- **A dialog's Cancel works again after 30 seconds of an outage,** even if a reply was lost and its save was made.

## What's proved and what's only tested
These two commands check all of this. The second needs Node 22.15 or later, Chromium and Python 3.

    stet prove --thorough
    stet test --thorough --scripts

### Proved for every input
- **What's private stays private.** Nobody else's answer, total or refusal depends on what you've kept private or imported, and saving those changes nothing that your partner sees. For their own private list, it's only proved that it can't show a purchase of yours.
- **A household takes a yes from both,** each to the other's true address and the currency. Nobody outside it can change its purchases, rules or repayments.
- **A purchase is either private or put forward.** Only its buyer can move it, and it moves unchanged.
- **Two shares add up to the price exactly,** and neither is negative. An offer gives you the amount that you sent, or your percentage to within a cent.
- **A split takes both partners.** It only counts if one accepted the other's offer, as it stood when it was shown, or if both signed a rule for that category and split. Nobody can sign for their partner, or rewrite a rule or a conversation.
- **A split that counts keeps counting** until both agree on another, or its buyer takes the purchase back. The one exception is the week in which what a rule settled is open to question, and the first screen is sent just the purchases that are in that week.
- **Taking back what counts leaves a true record,** which nobody can change. No rule settles a purchase that was taken back, even after it's edited.
- **Only its receiver can say whether a repayment arrived,** and that answer stands. Only its sender can remove it, unless the receiver recorded it less than 15 minutes ago.
- **A month's figure counts each of its agreed purchases and confirmed repayments once.** Its page is sent all of those and its records, and what one partner is owed, the other owes.
- **An import adds just its ticked rows,** and a preview can't import a row twice. Which rows count as alike is only tested.
- **Acting on several purchases changes just those that were listed,** on the terms that were shown.
- **The server marks just the possible repeats,** and no move or figure looks for them. A preview's row may name a purchase of your own instead.
- **The page asks before it consents for you** to a single offer, an invitation, a partner, a rule or a repayment.

Apart from the last, these are about what the server's functions return and save, in calls that don't panic. They take Stet's store, sign-in and page runtime on trust, and also the server's clock, new ids, and which spellings are the same email address. They don't vouch for rows that an earlier build saved, or show that accepting one offer leaves the others alone. The proofs of privacy don't cover timing, a refusal by the store's limits, or the routes for accounts, passwords and live updates.

### Only tested
- **What the page draws and sends is only tested,** including what each dialog says, that accepting several offers takes a yes, the spreadsheet, and that the screens fit a phone.
- **So is that a fair move goes through at all,** and that a signed rule does settle what it covers. Random moves and pairings are played against plain models, and acting on several is compared with acting on each in turn.
- **So are the lists and the suggestions:** which rule is suggested, whose turn each thing is, and that your private list leaves out nothing.
- **So is reading a bank's file,** and each row's starting tick and category.
- **So is the rest of privacy.** Ids, headers, counts, live updates and the routes for accounts give away no private purchase, a full list doesn't hinder a partner, and one household can't read another's rules, repayments or invitations.
- **So are bad days and large households,** with old screens, two people acting at once, lost replies and crashes. The scripts in test/ take the built server to its limits, and so does slow/full_records.sh, which is run by hand.

### Checked as it runs
The store refuses a write that would put someone in two households, give a category two rules at once, or go over the limits on rows in NOTES.md. It also checks the proved rules in src/state.stet again at each write, and a new build doesn't start unless every purchase and record is filed under its owner.

## Reading the code
- share/ has money, splits and the rows of a bank's file, which both the server and the page use.
- src/model/ has the negotiation, the suggestions, the month's figure and an import's preview, as plain functions.
- src/state.stet has the tables and the rules for every change, which src/consent.stet spells out. src/access.stet says who may see what. Most other files in src/ export what the page calls.
- src/secrecy.stet has the proofs of privacy, and each file that ends in _spec.stet says what's proved of the module that it's named after. None of them ever runs.
- site/ is the page, which starts in site/src/app.stet. site/src/bank_file.stet reads a bank's file.

The page uses Stet's look, data table, dialogs, menus, toasts, file button, avatars, icons and relative times. It leaves out tabs, since each screen has an address of its own, and the combobox, since a select suits 14 fixed categories. It has no tooltips or shortcuts, since nearly every button has its words on it, and it's meant for a phone as much as a desk. Offers stay cards, over the data table's search and selection. A file isn't uploaded, so it needs no queue, and the preview keeps its own ticks, since the table's would be cleared by its filter. The bars are drawn by hand, since Stet has no part for charts.

## Putting it online
Stet's pages are experimental.

Back up before upgrading, since an earlier build may refuse this one's data. This build reads all of theirs. If it's from a build that kept no records, it can't tell which purchases that had taken back, or who recorded its repayments. So those purchases count as new, and those repayments, once confirmed, are only their sender's to remove.

For a hosting service, run `stet release --verify --target x86_64-linux-gnu` and then `stet deploy docker`, which adds a Dockerfile and out/backup. Ship everything in out/, and give it these settings. `stet doc DEPLOY BACKUPS` has the rest.
- HOST=0.0.0.0 serves other machines, and PORT is 8080 by default. HOSTS lists the names that people call it by, separated by commas, such as notes.example.com or a router's nas.lan or nas.fritz.box. The server refuses any other, apart from an address or a local name such as localhost.
- STET_BEHIND_PROXY=https says that a proxy in front of it handles TLS. With no proxy, as on a local network, set it to `none`. Passwords and cookies then travel unencrypted.
- DATA is the folder that it saves in, which has to be on a disk that lasts. After the first start, set DATA_THERE=1, so that it won't start empty if that disk is missing. Back it up with `out/backup --from FOLDER --to NEW_FOLDER`, and never with cp.
- SMTP is the mail relay's HOST:PORT, and SMTP_LOGIN is user:password@HOST if it needs a login. MAIL_FROM is the sender's address, and SITE_URL is where a mail's links lead.
