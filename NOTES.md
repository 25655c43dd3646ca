# Notes

## Rules that always hold

### Who may see and do what
- A **visitor** can create an account, sign in and reset a password, and sees nothing else.
- **Someone with no partner yet** can invite one by email address, and answer the invitations to their own address. They see the name and address of whoever has accepted theirs.
- A **partner** sees their own private purchases and imports, and all that either of the two has put forward, signed or repaid, and the records of what was taken back. They see nothing of any other household.
- Nobody is in charge, so no account can look at another household.

### From the brief
1. My partner can't see a purchase of mine, or tell from any total that it exists, until I put it forward.
2. Our two shares add up to the price exactly, and neither is negative.
3. No standing rule settles a purchase until we've both signed it.

### So that an agreement means something
4. A new household begins only once each of us has seen the other's address and said yes: one invites, the other accepts, and the first confirms. That holds only for the person and currency that were shown. An invitation goes by the address that someone joined with, which never changes. I'm in one household at most, and it has its invitation's currency.
5. Only I can add, change, delete, put forward or take back a purchase of mine. Putting forward and taking back move just those that I name, unchanged, so none is ever in both places or in neither.
6. A purchase's price, date, category and description don't change while it's put forward.
7. Nobody makes an offer, or signs or ends a rule, in my name. A rule's terms and signatures never change once they're there.
8. A split only counts if one of us offered it and the other accepted, or it's the split of a standing rule in force.
9. A split that counts keeps counting until we both agree on another, or its buyer takes the purchase back and leaves a record. The one exception is that a purchase is **open to question** for less than 168 hours after a rule settled it, by the server's clock. A proposal by whoever didn't pay, even one that counters the buyer's, then takes it out of the figure until we agree, and can't be dropped. That partner's first screen lists each such purchase with its deadline, and the dialog warns of just those proposals.
10. A repayment that I recorded as sent stays listed until I remove it, and counts only if its receiver confirmed it. Their answer can't be changed. One that its receiver recorded counts at once, and either can remove it for less than 15 minutes by the server's clock, and after that only its sender.
11. We both see the same figure for a month: what I'm owed is what my partner owes. It counts each of that month's agreed purchases and confirmed repayments once, and they're all listed under it.
12. Each move adds one step to a purchase's conversation, which says who did what and when. No step is ever rewritten.
13. A purchase that has been taken back only counts again once one of us has accepted the other's offer, even if it has been edited.
14. A record says who took a purchase back and when, with its description, date, price and two shares as they counted then. It's in no total, and nobody can change or remove it.
15. A record shows only what we had both already seen. My partner learns nothing of what I do with the purchase while it's private again.

### Importing, and several at once
16. My partner learns nothing of an import, apart from the purchases that I put forward.
17. No row is imported twice, even from two tabs at once or after a lost reply. An import adds all of its ticked rows or none.
18. Acting on several purchases does just what acting on each in turn would, on the terms that I was shown, or does nothing.

### Possible repeats
A purchase's **lookalike** is one with the same date and price that the other partner paid for and has put forward, whether or not it's agreed. The description and category don't matter, and what's private or taken back is nobody's lookalike. A private purchase of mine, a new row in my preview or an offer that waits for me is a **possible repeat** if it has a lookalike. Its **mark** names any one of those, and who paid for it.

19. A mark never changes a purchase, a share or a month's figure, and never stops a move, even if it comes or goes while a dialog is open.
20. The preview, the private list, an offer's card and the dialogs for putting forward and accepting agree on what's a possible repeat. An open preview goes by what there was when its rows were shown, and the others keep up with changes.

## Other rules that a user would notice

### Pairing
- Each person has one invitation out at a time. Any address that can join can be invited. As in signing in, É and é are the same letter, but é and e aren't.
- Until an acceptance is confirmed, neither person has a partner or can enter a purchase, and both screens say whose turn it is. It's canceled if the invitation is withdrawn, replaced or declined, or if either finds another partner.
- Someone can accept several invitations, and the first to be confirmed wins. The others go back to waiting, and their senders aren't told why.

### Purchases and offers
- Whether it's typed or imported, a price is from 0.01 to 1,000,000, so a refund can't be entered. A date is from the year 2000 to today, with a day's grace for time zones.
- Nobody can enter or import a purchase that would give them over 20,000 private ones, or import over 40,000 rows in all, even after deleting some. A household can have 20,000 purchases put forward, and as many repayments, records and rules, counting those set aside. Once it has that many records, a purchase that counts can't be taken back.
- A split is a whole percentage or an exact amount, and either can be typed. An amount that's exactly a whole percentage counts as that percentage. Whoever paid also pays a cent that can't be split, so the other is never asked for more than their percentage.
- Partners take turns: I can't accept or counter my own offer, and a counter has to differ from what it answers. There's no "reject". To say that something isn't a household expense, counter that it's all the buyer's.
- Either partner can propose a new split for an agreed purchase, and either can drop that proposal, except as rule 9 says. Until they agree on another, what a rule settled still says "by rule".
- A conversation has at most 100 steps. Its last offer can still be accepted, and the purchase can still be taken back. While a purchase is open to question, its buyer can't use up the steps that questioning it would take.
- Taking a purchase back erases its conversation. If it was counting, the buyer is first told that a record will stay on its month's page, and otherwise it leaves none. It then goes forward as an ordinary offer, and the dialog says so.
- Each dialog that asks for my consent repeats the terms, since my partner can replace a card just before it's pressed.
- On a narrow screen, a passing message, such as the one after an import, is hidden while a dialog is open.

### Standing rules
- The three agreements that suggest a rule needn't be in a row. "The same split" goes by person, whoever paid: 60% Ann's and 40% Bo's. Only accepted percentages count, and never what a rule settled. If two splits qualify, the one agreed most recently is suggested.
- A category has one rule at a time. It shares nothing by itself, and settles only what's put forward at its split after the second signature. Any other split is an ordinary offer.
- The dialog for putting one purchase forward starts at the split of its category's rule, even if it was taken back.
- Either partner can decline a suggestion, withdraw their signature before the other signs, or end a rule, and both read which it was. What it settled stays settled, and it takes three new agreements for that split to be suggested again.

### Months and repayments
- A purchase belongs to the month of its date, whenever it's agreed. So a late agreement can unsettle a month. A debt doesn't carry into the next month.
- A repayment is for one month, and for no more than is owed. A month has one repayment waiting for an answer at a time.
- A waiting repayment is its receiver's turn. If they say that it didn't arrive, it's its sender's turn, and the month's page shows both of them that answer until the sender removes it. It doesn't stop either of them recording another.

### Importing
- Blank lines and the header don't count towards a file's 1,000 rows, and 1 MB is 1,000,000 bytes. A file that can't be read is refused with a reason.
- A preview shows each row as new, already imported, not spending (money in, zero or blank) or unusable, with its line and the reason.
- A row is unusable if it has more cells than the header. But a separator that adds a blank cell to the end of every row except the header is ignored, and lines with fewer cells than the header play no part in deciding that. In such a file, a row is unusable if its amount and the next cell, joined by that separator, would read as one amount. So `-1,200.00` isn't taken for 1.00, but a true -1 beside a balance of 200.00 has to be typed in.
- A date is three numbers with `/`, `-` or `.` between them, in the order that I choose, and its year has four digits. A description is trimmed and cut to 80 characters, and can't be blank.
- An amount has a decimal point or comma, and any sign in front. It may have thousands separators where they belong, as in 1,234.50, 1.234,50, 1 234,50, 1'234.50 or 1,23,456.50. Nothing is rounded, so 1.005 is unusable, and so is an amount with a currency symbol or brackets.
- A row is already imported if I've imported one with that date, amount and description, in the same case, whatever has since become of it. Identical rows are counted: if the file has three and I've imported two, the last is new. Unticked rows aren't remembered.
- A new row starts ticked, unless I have a purchase with its date and price, private or put forward, or it's a possible repeat. It then names my purchase, or else its lookalike.
- A new row starts in the category of my latest-dated purchase with its description, ignoring case, or else in Other. My partner's purchases play no part in that.
- If a row like a ticked one has been imported since the preview, nothing is added, and I'm shown the rows afresh.
- While an import is on its way, Cancel is grayed out and does nothing. It works again if the import is refused or fails.
- My last choices of columns and formats are remembered with my account once they've been previewed, even if I import nothing. A column is remembered by its heading, so I'm asked again if a file doesn't have it.

### Several at once
- If a search finds over 200 purchases, I can tick the first 200. Changing the search or the filter clears the ticks, and under "Only possible repeats", a purchase that loses its mark loses its tick.
- Those that a rule in force can settle go forward at its split, and the rest at one percentage that I choose, with no note.
- A dialog keeps the terms that it opened with, and says above its list how many are possible repeats. If a listed purchase, offer or rule has changed since, a rule has come into force for one, or a limit would be passed, nothing is done and I'm told why.
- Offers are listed, and accepted, in the order that they were put forward. So of those that are accepted together, the last is the one agreed most recently.
