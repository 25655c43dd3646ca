// The question that's asked before one offer is accepted.
import calls
import widgets/dialog
import widgets/toasts
import ../../src/negotiation
import ../../src/pairing { Home }
import ../../src/shared { SharedPurchase, Version }
import ./words { cash }

// The question has the offer's terms and its mark. Its words can't change while it's open, so to
// keep up with the mark, it's closed and asked again. If the offer has changed too, it's left as it
// is, and `decision` refuses a yes.
pub helper accept_question(
  home: Home,
  item: SharedPurchase,
  mark: Text?,
  decision: calls.deciding_on<Version>,
) {
  var open_for: Version? = none

  // This waits for the last answer, however often it's asked, so the button takes no more presses.
  pub fn ask() {
    ask_afresh()
    await until not ask_afresh.running
  }

  task ask_again {
    restart on mark

    if @open_for == item.version { ask_afresh() }
  }

  action ask_afresh() {
    restart if running  // which closes the question that was open

    offer = item.offer else return
    terms = "{cash(home, offer.division.mine)} of {cash(home, item.purchase.price)}"
    done = "You've agreed on {item.purchase.title}."
    var detail = one_line(item.purchase.title)
    if mark is some(text) { detail += "\n\n{one_line(text)}" }

    @open_for = item.version
    is_agreed =
      await dialog.confirm("Agree that your share is {terms}?", detail: detail, accept: "Agree")
    @open_for = none
    if is_agreed {
      await Server.negotiation.accept(decision.seen)
      toasts.show(done, kind: :success)
    }
  }
}

// A question keeps its line breaks, so a description mustn't push the mark out of sight.
fn one_line(text: Str) -> Text { text.replace("\n", " ") }
