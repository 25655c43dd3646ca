// The forms that add a private purchase and edit one.
import editing { Draft }
import widgets/dialog
import ../../share/purchase { Category, Purchase }
import ../../src/purchases { OwnPurchase }
import ./calendar
import ./layout { Field }

pub view NewPurchaseForm(on.add: OwnPurchase) {
  var draft = Draft<Purchase>.blank().preset((edit new) => {
    new.category.set(:groceries)
    new.date.set(calendar.today)
  })

  // A form that edits a draft must have a key, and starts afresh when that changes. This one is
  // never about another record, so any constant will do.
  <form
    class="card purchase-form"
    aria-label="New purchase"
    edits={edit @draft}
    key={1}
    on.submit={
      added = await Server.purchases.add(form)
      form.reset()
      await on.add(added)
    }
  >
    <PurchaseFields purchase={edit @draft}/>
    <button class="primary">"Add privately"</button>
  </form>
}

pub view PurchaseEditor(own: OwnPurchase, on.close) {
  var draft = Draft.of(own.purchase)

  <dialog.Dialog aria-label="Edit a purchase" on.close={on.close()}>
    <form
      edits={edit @draft}
      key={own.id}
      on.submit={
        await Server.purchases.update(own.id, form)
        on.close()
      }
    >
      <h2>"Edit a purchase"</h2>
      <PurchaseFields purchase={edit @draft}/>
      <footer>
        <button type="button" on.click={on.close()}>"Cancel"</button>
        <button class="primary">"Save"</button>
      </footer>
    </form>
  </dialog.Dialog>
}

view PurchaseFields(edit purchase: Draft<Purchase>) {
  <Field label="What did you buy?" value={edit @purchase.title} required autocomplete="off"/>
  <Field
    label="How much?"
    value={edit @purchase.price}
    required
    inputmode="decimal"
    placeholder="0.00"
  />
  <label>
    "What kind?"
    <select value={edit @purchase.category}>
      for category in Category.all { <option value={category.name}>{category.label}</option> }
    </select>
  </label>
  <Field label="When?" type="date" value={edit @purchase.date} required/>
}
