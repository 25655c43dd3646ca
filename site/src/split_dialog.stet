// The dialog in which someone proposes a split, whether it's the first offer or a counter.
import widgets/dialog
import ../../share/money { Price }
import ../../share/purchase { Purchase }
import ../../share/split { Percent, Share, Split, divide }
import ../../src/model/expense { Note }
import ../../src/pairing { Home }
import ./layout { Field }
import ./percent_picker { PercentFields, PercentPresets }
import ./purchase_heading { PurchaseHeading }
import ./split_bar { SplitBar }
import ./words { cash }

pub data Proposal { my_part: Split, note: Note }

pub view SplitDialog(
  home: Home,
  purchase: Purchase,
  is_mine: Bool,
  start: Split,
  on.send: Proposal,
  on.close,
  children: view(),
) {
  var my_part: Split? = start

  fn send(note: Note) {
    chosen = @my_part else return
    await on.send(Proposal { my_part: chosen, note })
  }

  <dialog.Dialog aria-label="Propose a split" class="split-dialog" on.close={on.close()}>
    // allow(unchecked-edit): a proposal is new, and its caller says what it answers.
    <form on.submit={await send(form)}>
      <PurchaseHeading home={home} purchase={purchase} is_mine={is_mine}>
        <h2>{purchase.title}</h2>
      </PurchaseHeading>
      children()
      <SplitPicker home={home} price={purchase.price} is_buyer={is_mine} my_part={edit @my_part}/>
      <Field label="Say why (optional)" name="note" autocomplete="off"/>
      <footer>
        <button type="button" on.click={on.close()}>"Cancel"</button>
        <button class="primary" disabled={@my_part?.fits(purchase.price) != true}>
          "Send to {home.partner_name}"
        </button>
      </footer>
    </form>
  </dialog.Dialog>
}

// `my_part` is none while what's typed isn't a percentage or an amount.
view SplitPicker(home: Home, price: Price, is_buyer: Bool, edit my_part: Split?) {
  live division = if @my_part is some(part) and part.fits(price) {
    some(divide(price, part, is_buyer))
  } else {
    none
  }

  live percent = if @my_part is some(:percent(chosen)) { some(chosen) } else { none }
  var is_exact = @my_part is some(:amount(_))

  fn choose_percent(chosen: Percent?) {
    @is_exact = false
    @my_part = chosen.map(it => Split.percent(it))
  }

  fn name_amount() {
    @my_part = Split.amount(@division?.mine else 0)
    @is_exact = true
  }

  <PercentPresets home={home} chosen={@percent} on.choose={choose_percent(value)}/>
  if @division is some(division) {
    <SplitBar home={home} division={division}/>
  } else if @is_exact {
    <p class="danger" role="alert">"Enter an amount from 0 to {cash(home, price)}."</p>
  }
  if not @is_exact {
    <PercentFields chosen={@percent} on.choose={choose_percent(value)}/>
    <button type="button" class="link" on.click={name_amount()}>"Name an exact amount"</button>
  } else {
    <AmountField
      start={@division?.mine else 0}
      on.amount={@my_part = value.map(it => Split.amount(it))}
    />
    <button type="button" class="link" on.click={choose_percent(50)}>"Use a percentage"</button>
  }
}

view AmountField(start: Share, on.amount: Share?) {
  var typed: Share? = start

  <Field
    label="Your share"
    inputmode="decimal"
    autofocus
    value={edit @typed}
    on.input={on.amount(@typed)}
  />
}
