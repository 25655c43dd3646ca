// The parts of a dialog that lists several purchases with their splits.
import locale
import ../../share/purchase { Purchase }
import ../../share/split { Division }
import ../../src/pairing { Home }
import ./words { cash }

// `children` says what will become of it.
pub view ListedTerms(home: Home, purchase: Purchase, division: Division, children: view()) {
  <li>
    <div class="titled">
      <h3>{purchase.title}</h3>
      <span class="price">{cash(home, purchase.price)}</span>
    </div>
    <small class="muted">"{locale.date(purchase.date)} · {purchase.category.label}"</small>
    <p class="row">
      <span class="share mine">"You {cash(home, division.mine)}"</span>
      <span class="share theirs">"{home.partner_name} {cash(home, division.theirs)}"</span>
    </p>
    children()
  </li>
}

pub view Totals(home: Home, divisions: List<Division>) {
  live mine = divisions.sum(it => it.mine)
  live theirs = divisions.sum(it => it.theirs)

  <dl class="working">
    <div><dt>"Your share"</dt><dd>{cash(home, @mine)}</dd></div>
    <div><dt>"{home.partner_name}'s share"</dt><dd>{cash(home, @theirs)}</dd></div>
    <div><dt>"In all"</dt><dd>{cash(home, @mine + @theirs)}</dd></div>
  </dl>
}
