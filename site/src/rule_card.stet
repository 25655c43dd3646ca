// A standing rule or a suggestion, drawn as a small contract with a line for each signature.
import calls
import locale
import widgets/dialog
import widgets/toasts
import ../../src/pairing { Home }
import ../../src/standing_rules { Rule }
import ./category_icon { CategoryIcon }
import ./words { terms_text }

pub view RuleCard(home: Home, rule: Rule) {
  <article class="card stack rule-card">
    <div class="titled">
      <CategoryIcon category={rule.terms.category}/>
      <div>
        <h3>{terms_text(home, rule.terms)}</h3>
        <small class="muted">
          if is_in_force(rule) {
            "What either of you puts forward at this split is agreed at once."
          } else {
            "You keep agreeing on this split. Make it a standing rule? It takes both signatures."
          }
        </small>
      </div>
    </div>
    <div class="signatures">
      <Signature class="mine" name={home.my_name} signed={rule.my_signature}/>
      <Signature class="theirs" name={home.partner_name} signed={rule.their_signature}/>
    </div>
    <RuleButtons home={home} rule={rule}/>
  </article>
}

fn is_in_force(rule: Rule) -> Bool {
  rule.my_signature is not none and rule.their_signature is not none
}

view Signature(name: Str, signed: Moment?, ...div) {
  <div ...>
    <p aria-hidden="true">
      if signed is not none { "{name}" }
    </p>
    <small class="muted">
      if signed is some(at) {
        "{name} signed on {locale.moment_date(at)}"
      } else {
        "{name} hasn't signed"
      }
    </small>
  </div>
}

view RuleButtons(home: Home, rule: Rule) {
  live decision = calls.deciding_on(rule)
  live name = "the rule for {rule.terms.category.label}"

  fn sign() {
    // Another split may be suggested while the question is open.
    (terms, done) = (rule.terms, "You've signed {@name}.")
    if await dialog.confirm("Sign for “{terms_text(home, terms)}”?", accept: "Sign it") {
      await Server.standing_rules.sign(terms)
      toasts.show(done, kind: :success)
    }
  }

  fn set_aside() {
    detail =
      "What's agreed stays agreed. It will only be suggested again if you keep choosing this split."
    if await dialog.confirm("Set aside {@name}?", detail: detail, accept: "Set it aside") {
      await Server.standing_rules.set_aside(@decision.seen)
    }
  }

  <div class="row">
    if rule.my_signature is none {
      <button class="primary" aria-label="Sign {@name}" on.click={await sign()}>"Sign"</button>
    }
    verb = if is_in_force(rule) {
      "End"
    } else if rule.my_signature is none {
      "Decline"
    } else {
      "Withdraw"
    }
    <button aria-label="{verb} {@name}" on.click={await set_aside()}>{verb}</button>
  </div>
}
