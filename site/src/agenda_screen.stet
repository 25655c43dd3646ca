// The first screen has everything that's waiting for either partner.
import locale
import ../../src/agenda { Agenda, OpenToQuestion }
import ../../src/months
import ../../src/pairing { Home }
import ../../src/repeats
import ../../src/shared { SharedPurchase }
import ./category_icon { CategoryIcon }
import ./offers { Offers }
import ./purchase_card { PurchaseCard }
import ./repayment_parts { RepaymentCard }
import ./rule_card { RuleCard }
import ./shell { Shell, decision_count }
import ./unsettled_months { UnsettledMonths }
import ./words { cash }

view AgendaScreen() at "/" in Shell {
  live home = await Server.pairing.home()
  live todo = await Server.agenda.current()
  live offer_marks = await Server.repeats.offer_marks()
  live open_to_question = await Server.agenda.open_to_question()
  live unsettled = await Server.months.unsettled()

  <title>"To decide"</title>
  <header>
    <h1>"{@home.my_name} & {@home.partner_name}"</h1>
    <a class="button" href="/private">"Add a purchase"</a>
  </header>
  <div class="with-aside">
    <div class="stack">
      <MyTurn home={@home} todo={@todo}>
        <Offers
          home={@home}
          offers={@todo.my_turn}
          offer_marks={@offer_marks}
          open_to_question={@open_to_question}
          unsettled={@unsettled}
        />
      </MyTurn>
      if not @open_to_question.is_empty() {
        <SettledThisWeek home={@home} items={@open_to_question}/>
      }
      <TheirTurn home={@home} todo={@todo}/>
    </div>
    <aside class="stack">
      <UnsettledMonths title="Who owes whom" home={@home} months={@unsettled}/>
      <LatelyAgreed home={@home} items={@todo.lately_agreed}/>
    </aside>
  </div>
}

view MyTurn(home: Home, todo: Agenda, children: view()) {
  <div class="stack" id="my-turn">
    <h2>"Your turn"</h2>
    if decision_count(todo) == 0 {
      <p class="empty">
        "Nothing needs your answer. What {home.partner_name} puts forward will show here."
      </p>
    }
    for repayment in todo.repayments_for_me { <RepaymentCard home={home} repayment={repayment}/> }
    for rule in todo.rules_to_sign key rule.terms.category { <RuleCard home={home} rule={rule}/> }
    children()
  </div>
}

view SettledThisWeek(home: Home, items: List<OpenToQuestion>) {
  <div class="stack" id="open-to-question">
    <h2>"Open to question"</h2>
    <p class="muted">
      "A standing rule settled these for {home.partner_name}. For a week, you can take one out of the figure by proposing another split."
    </p>
    <ul class="list">
      for item in items {
        <li class="titled">
          <CategoryIcon category={item.purchase.category}/>
          <div>
            <a href="/shared/{item.id}">{item.purchase.title}</a>
            <small>
              "Your share: {cash(home, item.my_share)} of {cash(home, item.purchase.price)}"
            </small>
            <small>"Until {locale.date_time(item.until)}"</small>
          </div>
        </li>
      }
    </ul>
  </div>
}

view TheirTurn(home: Home, todo: Agenda) {
  if todo.their_turn.size + todo.rules_for_partner.size + todo.repayments_for_partner.size > 0 {
    <div class="stack" id="their-turn">
      <h2>"Waiting for {home.partner_name}"</h2>
      for repayment in todo.repayments_for_partner {
        <RepaymentCard home={home} repayment={repayment}/>
      }
      for rule in todo.rules_for_partner key rule.terms.category {
        <RuleCard home={home} rule={rule}/>
      }
      for item in todo.their_turn key item.version.id { <PurchaseCard home={home} item={item}/> }
    </div>
  }
}

view LatelyAgreed(home: Home, items: List<SharedPurchase>) {
  <div class="stack">
    <h2>"Lately agreed"</h2>
    if items.is_empty() { <p class="muted">"You haven't agreed on a purchase yet."</p> }
    <ul class="list">
      for item in items key item.version.id {
        agreed = item.agreed else continue
        <li class="titled">
          <CategoryIcon category={item.purchase.category}/>
          <div>
            <a href="/shared/{item.version.id}">{item.purchase.title}</a>
            <small>
              "Your share: {cash(home, agreed.mine)} of {cash(home, item.purchase.price)}"
              if item.is_by_rule { ", by rule" }
            </small>
          </div>
        </li>
      }
    </ul>
  </div>
}
