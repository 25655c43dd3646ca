// A month's records of the purchases that were taken back while they counted.
import locale
import ../../src/pairing { Home }
import ../../src/take_backs { ShownTakeBack }
import ./purchase_heading { PurchaseHeading }
import ./words { cash, who }

pub view TakenBack(home: Home, records: List<ShownTakeBack>) {
  <div class="stack" id="taken-back">
    <h2>"Taken back"</h2>
    <p class="muted">"These once counted, and are no longer in any total."</p>
    for record in records {
      <article class="card stack">
        <PurchaseHeading home={home} purchase={record.purchase} is_mine={record.is_mine}>
          <h3>{record.purchase.title}</h3>
        </PurchaseHeading>
        <p>
          "{who(home, record.is_mine)} took it back on {locale.date_time(record.at)}. "
          "Your share was {cash(home, record.mine)}, and {home.partner_name}'s was {cash(home, record.theirs)}."
        </p>
      </article>
    }
  </div>
}
