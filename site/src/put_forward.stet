// The dialog that shares a private purchase.
import calls
import widgets/toasts
import ../../src/negotiation
import ../../src/pairing { Home }
import ../../src/purchases { OwnPurchase }
import ./split_dialog { Proposal, SplitDialog }

pub view PutForward(home: Home, own: OwnPurchase, on.close) {
  live decision = calls.deciding_on(own)

  fn send(proposal: Proposal) {
    done = "{home.partner_name} can now see {own.purchase.title}."
    _ = await Server.negotiation.put_forward(@decision.seen, proposal.my_part, proposal.note)
    toasts.show(done, kind: :success)
  }

  <SplitDialog
    home={home}
    purchase={own.purchase}
    is_mine={true}
    start={:percent(50)}
    on.send={await send(value)}
    on.close={on.close()}
  />
}
