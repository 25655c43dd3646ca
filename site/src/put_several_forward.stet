// The dialog that shares several private purchases.
import widgets/dialog
import widgets/toasts
import ../../share/purchase { Title }
import ../../share/split { Division, Percent, divide }
import ../../src/pairing { Home }
import ../../src/purchases { OwnPurchase }
import ../../src/several { Listed }
import ../../src/standing_rules { Rule }
import ./listed_terms { ListedTerms, Totals }
import ./percent_picker { PercentFields, PercentPresets }
import ./repeat_mark { RepeatCount, RepeatMark, private_mark }
import ./rules_in_force { settling_rule }
import ./words { cash }

pub fn with_rules(ticked: [OwnPurchase], in_force: [Rule]) -> List<Listed> {
  ticked.map(own => Listed { own, rule: settling_rule(own, in_force) })
}

fn division(item: Listed, chosen: Percent) -> Division {
  divide(item.own.purchase.price, :percent(item.rule?.terms.my_percent else chosen), true)
}

// `listed` stays as it was when the dialog opened, and the server refuses it if it's out of date.
// `private_marks` keeps up with changes, and isn't sent.
pub view PutSeveralForward(
  home: Home,
  listed: List<Listed>,
  private_marks: Map<Text, Title>,
  on.close,
) {
  var percent: Percent? = 50
  live count = listed.size.with_noun("purchase", "purchases")
  live by_rule = listed.filter(item => item.rule is not none)

  fn send() {
    chosen = @percent else return
    done = "{home.partner_name} can now see {@count}."
    await Server.several.put_forward(listed, chosen)
    toasts.show(done, kind: :success)
    on.close()
  }

  <dialog.Dialog aria-label="Put forward together" class="split-dialog" on.close={on.close()}>
    <form on.submit={await send()}>
      <h2>"Put forward {@count}"</h2>
      <RepeatCount count={listed.count(item => private_marks.has(item.own.id))}/>
      if @by_rule.size < listed.size {
        <p class="muted">"Choose a split for those that no standing rule settles."</p>
        <PercentPresets home={home} chosen={@percent} on.choose={@percent = value}/>
        <PercentFields chosen={@percent} on.choose={@percent = value}/>
      }
      if @percent is some(percent) {
        <ul class="listed">
          for item in listed key item.own.id {
            <ListedTerms
              home={home}
              purchase={item.own.purchase}
              division={division(item, percent)}
            >
              <p class="status" class.success={item.rule is not none}>{fate(home, item)}</p>
              <RepeatMark mark={private_mark(home, private_marks.get(item.own.id))}/>
            </ListedTerms>
          }
        </ul>
        <Totals home={home} divisions={listed.map(item => division(item, percent))}/>
        if not @by_rule.is_empty() {
          at_once = @by_rule.sum(item => division(item, percent).theirs)
          <p class="muted">
            "{cash(home, at_once)} of {home.partner_name}'s share counts at once."
          </p>
        }
      }
      <footer>
        <button type="button" on.click={on.close()}>"Cancel"</button>
        <button class="primary" disabled={@percent is none}>"Send to {home.partner_name}"</button>
      </footer>
    </form>
  </dialog.Dialog>
}

fn fate(home: Home, item: Listed) -> Text {
  if item.rule is not none { return "Counts at once, by your rule" }
  reason = if item.own.was_taken_back { ", since you took it back" } else { "" }
  "Waits for {home.partner_name}{reason}"
}
