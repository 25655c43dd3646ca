import ../../src/months { MonthBalance }
import ../../src/pairing { Home }
import ./words { cash, direction, month_name }

pub view UnsettledMonths(title: Str, home: Home, months: List<MonthBalance>) {
  <div class="stack">
    <h2>{title}</h2>
    if months.is_empty() { <p class="muted">"You're even."</p> }
    for owed in months key "{owed.month}" {
      <a class="month-link" href="/months/{owed.month}">
        <small class="muted">{month_name(owed.month)}</small>
        <span>
          "{direction(home, owed.balance)} " <strong>{cash(home, owed.balance.abs())}</strong>
        </span>
      </a>
    }
  </div>
}
