# Reviews

## 8 January 2027, at c97bb57
**No bug found.**

### What I tried
All of this was on the built server, with the page in Chromium, apart from the 168 hours, which took a scene.
- **Possible repeats:** the ticket's case 5, marks that come and go under the filter and under an open dialog, and another household's purchase with the same date and price.
- **Files:** odd line endings, stray quotes, control characters, 80 emoji, the edges of dates and amounts, a file cut short, one file in two tabs, and a month's own spreadsheet.
- **Consent:** Cancel and Escape when accepting, signing or confirming, an offer or a figure that changes under an open dialog, a rule with one signature, and a proposal a minute before 168 hours and at 168.
- **The server:** a stranger's and a partner's calls on someone else's purchase, 12 callers importing or putting forward the same thing at once, and a kill and restart.
- **The browser:** two partners on one computer, a session that ends in an import or a dialog, a double click, going offline, five locales and time zones, and the dialog for several in six window sizes.
- **Size:** with 19,000 private purchases against a partner's 20,000, the marked list, its filter, deleting 200 and a preview of 1,000 rows each took a second or less.

### For the owner to decide
I saw each of these. None breaks a rule, but each could hurt a user. The worst come first.

1. **A bill can still count twice with no warning.** Bo put forward 84.37 on 8 December, and Ann's bank dated it the 9th. Her row started ticked, with no mark. Also, once both have put one forward, as when they send at the same time, nothing marks it: Bo was asked to accept Ann's 60.00 with no word of his own 60.00 on that day.
2. **A buyer can get round an objection.** A rule settled Bo's 900.00 television as groceries, and Ann questioned it. He took it back, which left no record, and typed it in again. Her 540.00 counted at once, and would bind unless she questioned it again within a week. README.md gives this limit.
3. **An open preview doesn't learn of a new repeat.** Bo put forward "Water", 20.00, while Ann's preview had a row with that date and price. It stayed ticked and unmarked, and her list marked it once she'd imported it. NOTES.md says so, but the ticket says that the preview and the list agree.
4. **A second, identical purchase in a later file can't be ticked.** After a 3.50 coffee was imported, one in another file with the same date and description was "Already imported". You accepted this for two cards. It goes for one card too, if its statement is split in the middle of a day.
5. **A comma at the end of a row is judged by the whole file.** Under `Date,Details,Amount,Balance`, the row `01/11/2026,Rent,-1,200.00,` is unusable beside an ordinary row, but alone it's a ticked purchase of 1.00. And if a bank ends each row but the header with a comma, a last line of `Closing balance 100.00` makes every row unusable.
6. **The first screen slows with the offers that wait.** With 1,000, it opens in 2 seconds, and each tick takes over half a second. With 5,600, it opens in 11. At the limit of 20,000 it opens in 41, and ticking and accepting 200 takes nearly two minutes more.

Two small things in the layout: at 1,280 pixels, a name of 40 W's pushes the words "Send to" off the side of both dialogs for putting forward, though an ordinary name of 40 letters fits. On a phone, the message after an import covers the links at the bottom until it goes.

## 8 January 2027, again, at 7bd4e2b
**No bug found.** I looked where the review above didn't, and didn't try its six items again.

### What I tried
All of this was on the built server, with the page in Chromium.
- **Upgrading:** data saved by a23e4bc and by 2b68849, with a rule, a repayment, an invitation, a purchase taken back and, in the first, a conversation of 121 steps. The month's page was the same afterwards, and old and new offers could be accepted together.
- **The data folder:** its log cut short, emptied, missing or with one bit flipped, the folder reached through a link, and a second server on it. A cut log loses what was cut, and the server says so as it starts. It refuses the other damage, and the second server.
- **Accounts and mail:** a changed or reset password while another session is open, a link used twice, joining with a taken address, six lookalike addresses, and a relay that refuses, defers or hangs on one mail among good ones.
- **Typed amounts:** decimal marks and thousands separators in a price in six locales and in a repayment in five, and 13 odd ways to write an exact share. Each was read as meant, or refused.
- **Changing one's mind:** Cancel and then reopening an edit or a split, one purchase edited in two tabs, a ticked purchase edited out of the search or the filter, and a ticked offer that's countered and comes back.
- **Changes meanwhile:** the figure moving under "Settle up", a proposal dropped and replaced under the question to accept it, a purchase taken back while it's being read, 40 races of accept, counter and take back, and 12 callers recording one repayment.
- **The browser:** a slow line, nine tabs, Back after signing out, and whether a half-typed purchase reaches the next person to sign in, by five routes.
- **Tables and files:** searching and sorting, ticks and categories across a preview's pages, the first 200 of a sorted list, a byte-order mark, commas in a file with semicolons, and formulas and markup in a description and in the spreadsheet.
- **Size:** with 5,000 purchases settled by a rule in one month, the first screen opened in under 3 seconds, and the month's page in under 2.

### For the owner to decide
I saw each of these. None breaks a rule, but each could hurt a user. The worst come first.

1. **A mistyped invitation can tie you to a stranger for good.** Ann invited bob@example.com in place of bo@example.com, and its owner accepted. She wasn't asked who had answered, and could then neither withdraw nor invite Bo. As NOTES.md says, a household can't be ended or an account deleted, so she needs another email address.
2. **A second bank's file is read by the first one's choices, without asking,** if both have `Date,Description,Amount`. After a file with the day first and spending negative, I chose a card's file with the month first and spending positive. Its `11/04/2026,Dinner,60.00` was "money in", and `11/05/2026,PAYMENT THANK YOU,-500.00` started ticked, as a 500.00 purchase on 11 May. The preview does show this. But if a row is imported with its day and month swapped, then with the order put right it's new and ticked again, with no mark.
3. **A repayment that's waiting can vanish without a word.** Ann recorded that she'd paid Bo 400.00, and Bo pressed Remove. Her month's page and first screen went back to "You owe Bo $400.00", with no sign that she'd recorded it or that he'd removed it.
4. **Cancel doesn't cancel an import that's on its way.** Offline, Ann pressed "Add privately" and then Cancel. The preview closed, and nothing had been saved. When the line came back a few seconds later, the row was imported, with the usual message. The dialog for putting one forward grays out its Cancel while it sends.
5. **A deleted private purchase stays on the server's disk.** After it was deleted and the server restarted, its description could still be read in the data folder. README.md says that whoever runs the server can read private purchases, but not that deleting one doesn't help.
6. **Long conversations fill the server quickly,** as README.md warns. Two accounts made 100 conversations of 99 steps with the longest notes in 6 seconds, and the server's memory went from 20 MB to 137 MB. A household may have 200 times as many.

Two small things: a line with just a space counts as a row, so a file of 1,000 rows and such a line is refused as too long. At 360 pixels, a large amount breaks in the middle on the month's page, as "SEK 500,000.0" and then "0".
