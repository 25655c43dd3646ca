// A bar that's divided as an amount is, with the reader's share first.
import ../../share/money { Money }
import ../../share/split { Division }
import ../../src/pairing { Home }
import ./words { cash }

pub view Bar(mine: Money, theirs: Money, ...div) {
  <div class="bar" aria-hidden="true" ...>
    if mine > 0 { <span class="mine" style.flex-grow="{mine.units}"></span> }
    if theirs > 0 {
      <span class="theirs" style.flex-grow="{theirs.units}"></span>
    }
  </div>
}

pub view SplitBar(home: Home, division: Division) {
  <div class="split-bar">
    <p class="share mine">
      "You " <strong>{cash(home, division.mine)}</strong>
      if division.my_part is :percent(percent) { <small>" {percent}%"</small> }
    </p>
    <p class="share theirs">
      "{home.partner_name} " <strong>{cash(home, division.theirs)}</strong>
      if division.my_part is :percent(percent) { <small>" {100 - percent}%"</small> }
    </p>
    <Bar mine={division.mine} theirs={division.theirs}/>
  </div>
}
