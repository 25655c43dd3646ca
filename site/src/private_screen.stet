// The purchases that only this person can see.
import ../../src/purchases
import ./layout { Layout }

view PrivateScreen() at "/" in Layout {
  live mine = await Server.purchases.list()

  <header>
    <h1>"Just mine"</h1>
    <button on.click={Server.sign_out("/")}>"Sign out"</button>
  </header>
  <ul class="list">
    for own in @mine { <li>"{own.purchase.title}: {own.purchase.price}"</li> }
  </ul>
}
