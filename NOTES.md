# Notes

## Open questions
- Should a line that ends with a separator, and with it has exactly as many cells as the header, count as ending with an extra one? Today it doesn't, since it looks like an ordinary row whose last cell is blank, and beside such a row a longer one may be misaligned. So under `Date,Details,Amount`, a last line of `Closing balance,100.00,` leaves the rows that end with a comma unusable.

## Rules that always hold

### Who may see and do what
- A **visitor** can create an account, sign in and reset a password, and sees nothing else.
- **Someone with no partner yet** can invite one by email address, and answer the invitations to their own address. They see the name and address of whoever has accepted theirs.
- A **partner** sees their own private purchases and imports, and all that either of the two has put forward, signed or repaid, and the records of what was taken back. They see nothing of any other household.
- Nobody is in charge. There's no admin who can look at a household.

### From the brief
1. My partner can't see a purchase of mine, or tell from any total that it exists, until I put it forward.
2. Our two shares add up to the price exactly, and neither is negative.
3. No standing rule settles a purchase until we've both signed it.

### So that an agreement means something
4. A new household begins only once each of us has seen the other's address and said yes: one invites, the other accepts, and the first confirms. That holds only for the person and currency that were shown. An invitation goes by the address that someone joined with, which never changes. I'm in one household at most, and it has its invitation's currency.
5. Only I can add, change, delete, put forward or take back a purchase of mine. Putting forward and taking back move just those that I name, unchanged, so none is ever in both places or in neither.
6. A purchase's price, date, category and description don't change while it's put forward.
7. Nobody makes an offer, or signs or ends a rule, in my name. A rule's terms and signatures never change once they're there.
8. A split only counts if one of us offered it and the other accepted, or it's the split of a standing rule in force.
9. A split that counts keeps counting until we both agree on another, or its buyer takes the purchase back and leaves a record. The one exception is a proposal by whoever didn't pay, less than 168 hours after a rule settled it.
10. A repayment that I recorded as sent stays listed until I remove it, and counts only if its receiver confirmed it. Their answer can't be changed. One that its receiver recorded counts at once, and either can remove it for less than 15 minutes, and after that only its sender.
11. We both see the same figure for a month: what I'm owed is what my partner owes. It counts each of that month's agreed purchases and confirmed repayments once, and they're all listed under it.
12. Each move adds one step to a purchase's conversation, which says who did what and when. No step is ever rewritten.
13. A purchase that has been taken back only counts again once one of us has accepted the other's offer, even if it has been edited.
14. A record says who took a purchase back and when, with its description, date, price and two shares as they counted then. It's in no total, and nobody can change or remove it.
15. A record shows only what we had both already seen. My partner learns nothing of what I do with the purchase while it's private again.

### Importing, and several at once
16. My partner learns nothing of an import, apart from the purchases that I put forward.
17. No row is imported twice, even from two tabs at once or after a lost reply. An import adds all of its ticked rows or none.
18. Acting on several purchases does just what acting on each in turn would, on the terms that I was shown, or does nothing.

### Possible repeats
A private purchase of mine, or a new row in my preview, is a **possible repeat** if my partner has put forward a purchase with its date and price. The description and category don't matter, nor whether we've agreed on it. By rule 1, what my partner keeps private marks nothing. An offer that waits for me is one if each of us has put forward a purchase with its date and price, agreed or not. Neither one's private purchases play a part in that.

19. A warning never changes a purchase, a share or a month's figure, and never stops a move, even if it comes or goes while a dialog is open.
20. The preview, the private list and both dialogs for putting forward agree on what's a possible repeat. So do an offer's card and both dialogs for accepting.

## Other rules that a user would notice
- An invitation isn't mailed. It's shown to whoever signs in with that address. Each person has one out at a time.
- Until an acceptance is confirmed, neither person has a partner, and both screens say whose turn it is. It's canceled if the invitation is withdrawn, replaced or declined, or if either finds another partner. Someone can accept several invitations, and the first to be confirmed wins.
- If whoever accepted finds another partner, the invitation goes back to waiting, and its sender isn't told why.
- Any address that can join can be invited. As in signing in, É and é are the same letter, but é and e aren't.
- The inviter chooses the household's currency, which can't be changed. Purchases can be entered once there's a household.
- A household can't be ended, and an account can't be deleted.
- A price is from 0.01 to 1,000,000, so a refund can't be entered. A date is from the year 2000 to today, with a day's grace for time zones.
- Nobody can enter or import a purchase that would give them over 20,000 private ones, or import over 40,000 rows in all. A household can have 20,000 purchases put forward, and as many repayments, records and rules, counting those set aside.
- A split is a whole percentage or an exact amount, and either can be typed. An amount that's exactly a whole percentage counts as that percentage.
- Whoever paid also pays a cent that can't be split.
- Partners take turns: I can't accept or counter my own offer, and a counter has to differ from what it answers.
- A conversation has at most 100 steps. Its last offer can still be accepted, and the purchase can still be taken back. While a purchase is open to question, its buyer can't use up the steps that questioning it would take.
- Accepting an offer or an invitation, signing a rule, and confirming a partner or a repayment each ask first, and repeat the terms, since a partner can replace a card just before it's pressed.
- There's no "reject". To say that something isn't a household expense, counter that it's all the buyer's.
- Whoever paid can take a purchase back. It's private again, and its conversation is erased. If it was counting, its month's page shows both partners a record, and the buyer is told so first. Otherwise it leaves none.
- Once a household has 20,000 records, a purchase that counts can't be taken back.
- A purchase that was taken back goes forward as an ordinary offer, and the dialog says so. One that's typed in afresh is a new purchase.
- Either partner can propose a new split for a purchase that was accepted, or that a rule settled 168 hours ago or more, and either can drop that proposal. Until they agree on another, what a rule settled is still marked so.
- For less than 168 hours after a rule settled a purchase, a proposal by whoever didn't pay takes it out of the figure until the two agree, even if it counters the buyer's. That proposal can't be dropped, so the dialog warns first. The buyer's own leaves it counting, has no warning, and can be dropped.
- My first screen lists every purchase of my partner's that I can still take out in that way, and says until when.
- The 168 hours and the 15 minutes go by the server's clock, and not a device's.
- A rule is suggested after three agreements on the same split, which needn't be in a row.
- "The same split" goes by person, whoever paid: 60% Ann's and 40% Bo's. Only accepted percentages count towards a suggestion, and never what a rule settled. If two splits qualify, the one agreed most recently is suggested.
- A category has one rule at a time. It shares nothing by itself, and settles only what's put forward at its split after the second signature. Any other split is an ordinary offer.
- Either partner can decline a suggestion, withdraw their signature before the other signs, or end a rule, and both read which it was. What it settled stays settled, and it takes three new agreements for that split to be suggested again.
- A purchase belongs to the month of its date, whenever it's agreed. So a late agreement can unsettle a month. A debt doesn't carry into the next month.
- A repayment is for one month, and for no more than is owed. A month has one repayment waiting for an answer at a time.
- The receiver of a waiting repayment can say, after being asked, that it didn't arrive. It then stays on the month's page for both, marked so, and under "Your turn" on its sender's first screen, until the sender removes it. It doesn't stop either of them recording another.
- On a narrow screen, a passing message, such as the one after an import, is hidden while a dialog is open.

### Importing
- A preview shows each row as new, already imported, not spending (money in, zero or blank) or unusable, with its line and the reason. README.md says which files, dates and amounts can be read.
- A description is trimmed and cut to 80 characters. Otherwise a typed purchase's rules apply, and nothing is rounded.
- A row is already imported if I've imported one with that date, amount and description, in the same case, whatever has since become of it. Identical rows are counted: if the file has three and I've imported two, the last is new. Unticked rows aren't remembered.
- A new row starts ticked, unless I have a purchase with its date and price, private or put forward, or it's a possible repeat. It then names my purchase, or else my partner and theirs. That goes by what we had when the rows were shown.
- A new row starts in the category of my latest-dated purchase with its description, ignoring case, or else in Other. My partner's purchases play no part in that.
- If a row like a ticked one has been imported since the preview, nothing is added, and I'm shown the rows afresh.
- While an import is on its way, Cancel is grayed out and does nothing. It works again if the import is refused or fails.
- My choices of columns and formats are remembered with my account once they've been previewed, even if I import nothing. A column is remembered by its heading, so I'm asked again if a file doesn't have it.

### Several at once
- I can put forward, delete or accept up to 200 ticked purchases together. If a search finds more, I can tick the first 200. Changing the search or the filter clears the ticks.
- Those that a rule in force can settle go forward at its split, and the rest at one percentage that I choose, with no note.
- A dialog keeps the terms that it opened with. If a listed purchase, offer or rule has changed since, a rule has come into force for one, or a limit would be passed, nothing is done and I'm told why.
- Offers are listed, and accepted, in the order that they were put forward. So of those that are accepted together, the last is the one agreed most recently.

### Marks on possible repeats
- My private list and both dialogs for putting forward mark each possible repeat with my partner's name and their description, and keep up with changes. If several of theirs match, any one is named, and one of theirs can mark several of mine.
- A purchase that my partner has taken back marks nothing, even if it left a record.
- An offer's card and both dialogs for accepting name the other buyer's purchase and who paid for it, and keep up with changes. So if my partner counters on a purchase of mine, the mark names theirs. If several match, any one is named. An offer that waits for my partner has no mark on my page.
- Each dialog for several says how many are possible repeats, above its list.
- A filter on my private list finds just the possible repeats. While it's on, a purchase that loses its mark is no longer ticked.
