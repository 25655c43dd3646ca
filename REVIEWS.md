# Reviews

## 8 January 2027, at c97bb57
**No bug found.**

### What I tried
All of this was on the built server, with the page in Chromium, apart from the 168 hours, which took a scene.
- **Possible repeats:** the ticket's case 5, marks that come and go under the filter and under an open dialog, and another household's purchase with the same date and price.
- **Files:** odd line endings, stray quotes, control characters, 80 emoji, the edges of dates and amounts, a file cut short, one file in two tabs, and a month's own spreadsheet.
- **Consent:** Cancel and Escape when accepting, signing or confirming, an offer or a figure that changes under an open dialog, a rule with one signature, and a proposal a minute before 168 hours and at 168.
- **The server:** a stranger's and a partner's calls on someone else's purchase, 12 callers importing or putting forward the same thing at once, and a kill and restart.
- **The browser:** two partners on one computer, a session that ends in an import or a dialog, a double click, going offline, five locales and time zones, and the dialog for several in six window sizes.
- **Size:** with 19,000 private purchases against a partner's 20,000, the marked list, its filter, deleting 200 and a preview of 1,000 rows each took a second or less.

### For the owner to decide
I saw each of these. None breaks a rule, but each could hurt a user. The worst come first.

1. **A bill can still count twice with no warning.** Bo put forward 84.37 on 8 December, and Ann's bank dated it the 9th. Her row started ticked, with no mark. Also, once both have put one forward, as when they send at the same time, nothing marks it: Bo was asked to accept Ann's 60.00 with no word of his own 60.00 on that day.
2. **A buyer can get round an objection.** A rule settled Bo's 900.00 television as groceries, and Ann questioned it. He took it back, which left no record, and typed it in again. Her 540.00 counted at once, and would bind unless she questioned it again within a week. README.md gives this limit.
3. **An open preview doesn't learn of a new repeat.** Bo put forward "Water", 20.00, while Ann's preview had a row with that date and price. It stayed ticked and unmarked, and her list marked it once she'd imported it. NOTES.md says so, but the ticket says that the preview and the list agree.
4. **A second, identical purchase in a later file can't be ticked.** After a 3.50 coffee was imported, one in another file with the same date and description was "Already imported". You accepted this for two cards. It goes for one card too, if its statement is split in the middle of a day.
5. **A comma at the end of a row is judged by the whole file.** Under `Date,Details,Amount,Balance`, the row `01/11/2026,Rent,-1,200.00,` is unusable beside an ordinary row, but alone it's a ticked purchase of 1.00. And if a bank ends each row but the header with a comma, a last line of `Closing balance 100.00` makes every row unusable.
6. **The first screen slows with the offers that wait.** With 1,000, it opens in 2 seconds, and each tick takes over half a second. With 5,600, it opens in 11. At the limit of 20,000 it opens in 41, and ticking and accepting 200 takes nearly two minutes more.

Two small things in the layout: at 1,280 pixels, a name of 40 W's pushes the words "Send to" off the side of both dialogs for putting forward, though an ordinary name of 40 letters fits. On a phone, the message after an import covers the links at the bottom until it goes.
