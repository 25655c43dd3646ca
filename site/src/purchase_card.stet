// A purchase that has been put forward, with its split and the moves that the reader can make.
import calls
import router
import widgets/dialog
import ../../share/purchase { Title }
import ../../src/negotiation
import ../../src/pairing { Home }
import ../../src/shared { SharedPurchase }
import ./accept_one { accept_question }
import ./purchase_heading { PurchaseHeading }
import ./repeat_mark { RepeatMark, offer_mark }
import ./split_bar { SplitBar }
import ./split_dialog { Proposal, SplitDialog }
import ./words { cash, month_name, who }

// `is_open_to_question` says that a proposal by the reader would take it out of the figure.
pub view PurchaseCard(
  home: Home,
  item: SharedPurchase,
  lookalike: Title? = none,
  is_open_to_question: Bool = false,
) {
  live mark = offer_mark(home, item, lookalike)

  <article class="card stack">
    <PurchaseHeading home={home} purchase={item.purchase} is_mine={item.is_mine}>
      <h3><a href="/shared/{item.version.id}">{item.purchase.title}</a></h3>
    </PurchaseHeading>
    <RepeatMark mark={@mark}/>
    if item.offer is some(offer) {
      <SplitBar home={home} division={offer.division}/>
      if not offer.note.is_blank() {
        <p class="note">"{who(home, offer.is_mine)}: “{offer.note}”"</p>
      }
      if item.agreed is some(agreed) {
        <p class="muted">
          "Until you both agree to change it, your share stays {cash(home, agreed.mine)}."
        </p>
      }
    } else if item.agreed is some(agreed) {
      <SplitBar home={home} division={agreed}/>
    }
    <Moves home={home} item={item} mark={@mark} is_open_to_question={is_open_to_question}/>
  </article>
}

view Moves(home: Home, item: SharedPurchase, mark: Text?, is_open_to_question: Bool) {
  live decision = calls.deciding_on(item.version)
  live question = accept_question(home, item, mark, @decision)
  live title = item.purchase.title
  var is_countering = false

  fn counter(proposal: Proposal) {
    await Server.negotiation.counter(@decision.seen, proposal.my_part, proposal.note)
    @is_countering = false
  }

  fn take_back() {
    var detail = "It will be private again, and {home.partner_name} will owe nothing for it."
    if item.agreed is not none {
      month = month_name(item.purchase.date.year_month())
      detail += " A record of it will stay on the page for {month}, which you can both see."
    }

    detail += " If you put it forward again, no standing rule will settle it."
    if await dialog.confirm("Take back {@title}?", detail: detail, accept: "Make it private") {
      await Server.negotiation.take_back(@decision.seen)
      router.push("/private")
    }
  }

  <div class="row">
    if item.offer is none {
      <button on.click={@is_countering = true}>"Propose another split"</button>
    } else if item.offer?.is_mine == false {
      <button class="primary" aria-label="Accept {@title}" on.click={await @question.ask()}>
        "Accept"
      </button>
      <button aria-label="Counter {@title}" on.click={@is_countering = true}>"Counter"</button>
    } else {
      <span class="status">"{home.partner_name}'s turn"</span>
    }
    if item.offer is not none and item.agreed is not none {
      <button on.click={await Server.negotiation.keep_as_agreed(@decision.seen)}>
        "Keep as agreed"
      </button>
    }
    if item.is_mine {
      <button class="ghost end" aria-label="Take back {@title}" on.click={await take_back()}>
        "Take back"
      </button>
    }
  </div>
  if @is_countering and item.conversation.last() is some(latest) {
    <SplitDialog
      home={home}
      purchase={item.purchase}
      is_mine={item.is_mine}
      start={latest.division.my_part}
      on.send={await counter(value)}
      on.close={@is_countering = false}
    >
      if is_open_to_question {
        <p class="alert">
          "Your standing rule settled this. Proposing another split takes it out of the month's figure until you both agree on one."
        </p>
      }
    </SplitDialog>
  }
}
