import locale
import ../../share/purchase { Purchase }
import ../../src/pairing { Home }
import ./category_icon { CategoryIcon }
import ./words { cash, who }

// `children` is the purchase's title, as a heading or a link.
pub view PurchaseHeading(home: Home, purchase: Purchase, is_mine: Bool, children: view()) {
  <div class="titled">
    <CategoryIcon category={purchase.category}/>
    <div>
      children()
      <small class="muted">
        "{who(home, is_mine)} paid · {locale.date(purchase.date)} · {purchase.category.label}"
      </small>
    </div>
    <strong class="price">{cash(home, purchase.price)}</strong>
  </div>
}
