# Notes

## Open questions
The brief doesn't settle these. Each says what the app does today.

### To answer before a release, since each can harm someone
- **How binding is a standing rule?** Whoever owes can take anything that it settled out of the figure, alone and at any time, by proposing another split. If Bo has repaid 400.00 for it, the page then says that Ann owes him 400.00. It could instead keep counting, or only be open to question for a week.
- **Can a rule override an objection?** Yes. If Bo says that a television isn't groceries, Ann can take it back and put it forward again. It counts at once, his objection is erased, and he isn't asked. A rule could have a price limit, or taking back could leave a record.
- **Can a buyer erase an agreed purchase from a month that's been repaid?** Yes. The money is then owed back, and nothing shows why. It could need the partner's consent, or leave a record.
- **Can I correct a repayment that I recorded as received?** No. If I type 400 for 40, only my partner can remove it. Whoever recorded it could have a few minutes to undo it.
- **Should anyone be able to join?** They can. Each account is limited, but a script with several of them, or with long conversations on many purchases, can still fill the server and stop everyone from saving. Joining could be by invitation.
- **Must a purchase be hidden from a partner who runs the server?** It isn't. The files aren't encrypted, and the log shows when someone adds one. Hiding them would take encryption in the browser.

### Others
- **Should an address such as émile@example.com be invitable?** It can join, but has to be the one who invites. Two such addresses can't pair.
- **How many times is "several"?** Three, and they needn't be in a row.
- **Who pays a cent that can't be split?** Whoever paid for the purchase, so that nobody is asked for more than their percentage.
- **Does a standing rule share a purchase by itself?** No. That would show it before it was put forward, so a rule only saves the other partner from having to accept.
- **Does a debt carry into the next month?** No. Each month has its own figure, and links to the other months that aren't settled.
- **What if the partners separate?** A household can't be ended, and an account can't be deleted. Who would keep the shared history is for the owner to decide.

## Rules that always hold

### Who may see and do what
- A **visitor** can create an account, sign in and reset a password, and sees nothing else.
- **Someone with no partner yet** can invite one by email address, and answer the invitations to their own address.
- A **partner** sees their own private purchases, and all that either of the two has put forward, signed or repaid. They see nothing of any other household.
- Nobody is in charge. There's no admin who can look at a household.

### From the brief
1. My partner can't see a purchase of mine, or tell from any total that it exists, until I put it forward.
2. Our two shares add up to the price exactly, and neither is negative.
3. No standing rule settles a purchase until we've both signed it.

### So that an agreement means something
4. Nobody becomes my partner unless one of us invited the other, who accepted. An invitation goes by the address that someone joined with, which never changes. I'm in one household at most, and it has its invitation's currency.
5. Only I can add, change, delete, put forward or take back a purchase of mine. Putting forward and taking back move just that one, unchanged, so it's never in both places or in neither.
6. A purchase's price, date, category and description don't change while it's put forward.
7. Nobody makes an offer, or signs or ends a rule, in my name. A rule's terms and signatures never change once they're there.
8. A split only counts if one of us offered it and the other accepted, or it's the split of a standing rule in force.
9. A split that was accepted keeps counting until we agree on another, or whoever paid takes the purchase back.
10. A repayment only counts once whoever received it says so. After that, only its sender can remove it.
11. We both see the same figure for a month: what I'm owed is what my partner owes. It counts each of that month's agreed purchases and confirmed repayments once, and they're all listed under it.
12. Each move adds one step to a purchase's conversation, which says who did what and when. No step is ever rewritten.

## Other rules that a user would notice
- An invitation isn't mailed. It's shown to whoever signs in with that address. Each person has one out at a time.
- The inviter chooses the household's currency, which can't be changed. Purchases can be entered once there's a household.
- A price is from 0.01 to 1,000,000, so a refund can't be entered. A date is from the year 2000 to today, with a day's grace for time zones.
- Nobody can enter a purchase while they have 20,000 private ones. A household can have 20,000 purchases put forward, and as many repayments and rules, counting those set aside.
- A split is a whole percentage or an exact amount. An amount that's exactly a whole percentage counts as that percentage.
- Partners take turns: I can't accept or counter my own offer, and a counter has to differ from what it answers.
- A conversation has at most 100 steps. Its last offer can still be accepted, and the purchase can still be taken back.
- Accepting an offer, signing a rule and confirming a repayment each ask first, and repeat the terms, since a partner can replace a card just before it's pressed.
- There's no "reject". To say that something isn't a household expense, counter that it's all the buyer's.
- Whoever paid can take a purchase back at any time. It's private again, and its conversation is erased.
- Either partner can propose a new split for a purchase that was accepted, and either can drop that proposal.
- Proposing a new split for a purchase that a rule settled takes it out of the figure until the two agree, since the other partner never accepted that purchase. That proposal can't be dropped, so the dialog warns first.
- "The same split" goes by person, whoever paid: 60% Ann's and 40% Bo's. Only accepted percentages count towards a suggestion. If two splits qualify, the one agreed most recently is suggested.
- A category has one rule at a time. It settles only what's put forward at its split after the second signature. Any other split is an ordinary offer.
- Either partner can decline a suggestion or end a rule. What it settled stays settled, and it takes three new agreements for that split to be suggested again.
- A purchase belongs to the month of its date, whenever it's agreed. So a late agreement can unsettle a month.
- A repayment is for one month, and for no more than is owed. A month has one unconfirmed repayment at a time.
