// Recording a repayment, and answering one.
import calls
import locale
import widgets/dialog
import ../../src/months { MonthBalance, ShownRepayment }
import ../../src/pairing { Home }
import ../../src/repayments
import ./layout { Field }
import ./words { cash, month_name, who }

pub view SettleUp(home: Home, owed: MonthBalance) {
  live decision = calls.deciding_on(owed)
  var is_open = false

  <button class="primary" on.click={@is_open = true}>"Settle up"</button>
  if @is_open {
    <dialog.Dialog aria-label="Record a repayment" on.close={@is_open = false}>
      <form
        on.submit={
          await Server.repayments.record(@decision.seen, form)
          @is_open = false
        }
      >
        <h2>"Settle up for {month_name(owed.month)}"</h2>
        <p>
          if owed.balance > 0 {
            "Record what {home.partner_name} has paid you. It counts at once, and you have 15 minutes to remove it."
          } else {
            "Record what you've paid {home.partner_name}. It counts when they confirm it."
          }
        </p>
        <Field
          label="Amount"
          name="amount"
          inputmode="decimal"
          required
          value="{owed.balance.abs()}"
        />
        <footer>
          <button type="button" on.click={@is_open = false}>"Cancel"</button>
          <button class="primary">"Record it"</button>
        </footer>
      </form>
    </dialog.Dialog>
  }
}

pub view RepaymentCard(home: Home, repayment: ShownRepayment, is_undoable: Bool = false) {
  live decision = calls.deciding_on(repayment)
  live amount = cash(home, repayment.amount)

  fn confirm() {
    detail = "Once you say so, only {home.partner_name} can remove it."
    if await dialog.confirm("Did you receive {@amount}?", detail: detail, accept: "I did") {
      await Server.repayments.confirm(repayment.id)
    }
  }

  fn report_missing() {
    detail = "{home.partner_name} will see that it didn't, and you can't confirm it afterwards."
    if await dialog.confirm(
      "Say that {@amount} didn't arrive?",
      detail: detail,
      accept: "It didn't",
      is_destructive: true,
    ) {
      await Server.repayments.report_missing(repayment.id)
    }
  }

  fn remove() {
    if await dialog.confirm(
      "Remove the repayment of {@amount}?",
      accept: "Remove it",
      is_destructive: true,
    ) {
      await Server.repayments.remove(@decision.seen)
    }
  }

  <article class="card row repayment">
    <div>
      <h3>
        if repayment.is_mine {
          "You paid {home.partner_name} {@amount}"
        } else {
          "{home.partner_name} paid you {@amount}"
        }
      </h3>
      <small class="muted">
        "For {month_name(repayment.month)} · {locale.moment_date(repayment.at)} · "
        match repayment.arrival {
          :waiting => "Not confirmed yet"
          :confirmed => "Received"
          :missing => <strong class="danger">"Didn't arrive"</strong>
        }
      </small>
      if repayment.arrival is :missing {
        <p>"{who(home, not repayment.is_mine)} said that it didn't arrive, so it doesn't count."</p>
      }
    </div>
    <div class="row end">
      if repayment.arrival is :waiting and not repayment.is_mine {
        <button class="primary" on.click={await confirm()}>"It arrived"</button>
        <button on.click={await report_missing()}>"It didn't arrive"</button>
      }
      if repayment.is_mine or is_undoable {
        <button class="ghost" on.click={await remove()}>"Remove"</button>
      }
    </div>
  </article>
}
