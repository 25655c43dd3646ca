// The dialog that asks whether to accept several offers.
import time { YearMonth }
import widgets/dialog
import ../../share/money { Money }
import ../../share/purchase { Title }
import ../../share/split { Division }
import ../../src/months { MonthBalance }
import ../../src/pairing { Home }
import ../../src/shared { SharedPurchase }
import ./listed_terms { ListedTerms }
import ./repeat_mark { RepeatCount, RepeatMark, offer_mark }
import ./words { cash, direction, month_name, who }

// `listed` stays as it was when the dialog opened, and `offer_marks` keeps up with changes.
pub view AcceptDialog(
  home: Home,
  listed: List<SharedPurchase>,
  offer_marks: Map<Text, Title>,
  unsettled: List<MonthBalance>,
  on.answer: Bool,
) {
  <dialog.Dialog aria-label="Accept together" class="split-dialog" on.close={on.answer(false)}>
    <form on.submit={on.answer(true)}>
      <h2>"Accept {listed.size.with_noun("offer", "offers")}?"</h2>
      <RepeatCount count={listed.count(item => offer_marks.has(item.version.id))}/>
      <ul class="listed">
        for item in listed key item.version.id {
          offer = item.offer else continue
          <ListedTerms home={home} purchase={item.purchase} division={offer.division}>
            <small class="muted">
              "{who(home, item.is_mine)} paid."
              if item.agreed is some(agreed) { " Your share is {cash(home, agreed.mine)} now." }
              if not offer.note.is_blank() { " {home.partner_name}: “{offer.note}”" }
            </small>
            <RepeatMark mark={offer_mark(home, item, offer_marks.get(item.version.id))}/>
          </ListedTerms>
        }
      </ul>
      <dl class="movements">
        for month, change in movements(listed) key "{month}" {
          now = unsettled.first_where(it => it.month == month)?.balance else 0
          <div>
            <dt>"{month_name(month)} {movement(home, change)}"</dt>
            <dd class="muted">"{figure(home, now)} → {figure(home, now + change)}"</dd>
          </div>
        }
      </dl>
      <footer>
        <button type="button" on.click={on.answer(false)}>"Cancel"</button>
        <button class="primary">"Agree to all"</button>
      </footer>
    </form>
  </dialog.Dialog>
}

// How much more the reader will be owed for each month, earliest first.
fn movements(listed: [SharedPurchase]) -> Map<YearMonth, Money> {
  var changes = Map<YearMonth, Money>()
  for item in listed.sorted_by(it => it.purchase.date) {
    change = owed(item, item.offer?.division) - owed(item, item.agreed)
    changes.get_or_insert(item.purchase.date.year_month(), 0) += change
  }

  changes
}

fn owed(item: SharedPurchase, division: Division?) -> Money {
  shares = division else return 0
  if item.is_mine { shares.theirs } else { 0 - shares.mine }
}

fn movement(home: Home, change: Money) -> Text {
  if change == 0 { return "doesn't move" }
  whose = if change > 0 { "your" } else { "{home.partner_name}'s" }
  "moves {cash(home, change.abs())} in {whose} favor"
}

fn figure(home: Home, balance: Money) -> Text {
  if balance == 0 {
    direction(home, 0)
  } else {
    "{direction(home, balance)} {cash(home, balance.abs())}"
  }
}
