// The purchases that only this person can see.
import ../../src/purchases
import ./shell { Shell }

view PrivateScreen() at "/private" in Shell {
  live mine = await Server.purchases.list()

  <header>
    <h1>"Just mine"</h1>
  </header>
  <ul class="list">
    for own in @mine { <li>"{own.purchase.title}: {own.purchase.price}"</li> }
  </ul>
}

view FirstScreen() at "/" in Shell { <a href="/private">"Your private purchases"</a> }
