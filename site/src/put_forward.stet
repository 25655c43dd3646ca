// The dialog that shares a private purchase.
import calls
import widgets/toasts
import ../../share/purchase { Title }
import ../../src/negotiation
import ../../src/pairing { Home }
import ../../src/purchases { OwnPurchase }
import ../../src/standing_rules { Rule }
import ./repeat_mark { private_mark }
import ./rules_in_force { category_rule, settling_rule }
import ./split_dialog { Proposal, SplitDialog }
import ./words { terms_text }

pub view PutForward(
  home: Home,
  own: OwnPurchase,
  lookalike: Title?,
  in_force: List<Rule>,
  on.close,
) {
  live decision = calls.deciding_on(own)

  // This follows the category's rule even if that can't settle it, since it's their usual split.
  live start_percent = category_rule(own, in_force)?.terms.my_percent else 50

  fn send(proposal: Proposal) {
    done = "{home.partner_name} can now see {own.purchase.title}."
    _ = await Server.negotiation.put_forward(@decision.seen, proposal.my_part, proposal.note)
    toasts.show(done, kind: :success)
  }

  <SplitDialog
    home={home}
    purchase={own.purchase}
    is_mine={true}
    start={:percent(@start_percent)}
    on.send={await send(value)}
    on.close={on.close()}
  >
    if private_mark(home, lookalike) is some(mark) {
      <p class="alert warning repeat" role="status">{mark}</p>
    }
    if settling_rule(own, in_force) is some(rule) {
      <p class="alert">
        "You have a rule for {terms_text(home, rule.terms)}. That split is agreed at once, and any other waits for {home.partner_name}."
      </p>
    } else if own.was_taken_back {
      <p class="alert">
        "You took this back, so no standing rule applies to it. It goes forward as an ordinary offer, and waits for {home.partner_name}."
      </p>
    }
  </SplitDialog>
}
