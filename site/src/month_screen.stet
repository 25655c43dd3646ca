// The monthly page has one figure for who owes whom, and then what's behind it.
import icons { Icon }
import time { YearMonth }
import ../../src/months { MonthBalance, Statement }
import ../../src/pairing { Home }
import ../../src/repayments
import ../../src/take_backs
import ./month_details { ByCategory, LinesTable, Working }
import ./repayment_parts { RepaymentCard, SettleUp }
import ./shell { Shell }
import ./taken_back { TakenBack }
import ./unsettled_months { UnsettledMonths }
import ./words { cash, direction, month_name }

view MonthScreen(month: YearMonth) at "/months/{month}" in Shell {
  live home = await Server.pairing.home()
  live statement = await Server.months.statement(month)
  live records = await Server.take_backs.list(month)
  live undoable = await Server.repayments.undoable()
  live unsettled = await Server.months.unsettled()
  live others = @unsettled.filter(it => it.month != month)

  <title>{month_name(month)}</title>
  <header>
    <h1>{month_name(month)}</h1>
    <div class="row">
      if month.plus_months(-1) is some(previous) {
        <a class="button icon" href="/months/{previous}" aria-label="Previous month">
          <Icon name={icons.chevron_left}/>
        </a>
      }
      if month.plus_months(1) is some(next) {
        <a class="button icon" href="/months/{next}" aria-label="Next month">
          <Icon name={icons.chevron_right}/>
        </a>
      }
    </div>
  </header>
  <div class="with-aside">
    <div class="stack">
      <Figure home={@home} month={month} statement={@statement}/>
      for repayment in @statement.repayments {
        // If the partner changes a repayment while its card is shown, the card refuses the next
        // Remove once, in case that wasn't noticed. But Remove is just the answer to "It didn't
        // arrive". The key changes then, so the card starts afresh and the first press works.
        <RepaymentCard
          key={repayment.arrival is :missing}
          home={@home}
          repayment={repayment}
          is_undoable={@undoable.has(repayment.id)}
        />
      }
      if not @statement.lines.is_empty() { <ByCategory home={@home} lines={@statement.lines}/> }
      if not @records.is_empty() { <TakenBack home={@home} records={@records}/> }
    </div>
    <aside class="stack">
      <Working home={@home} statement={@statement}/>
      if not @others.is_empty() {
        <UnsettledMonths title="Other months" home={@home} months={@others}/>
      }
    </aside>
  </div>
  <div class="stack agreed">
    <h2>"What you agreed"</h2>
    if @statement.lines.is_empty() {
      <p class="empty">"You haven't agreed on any purchase from this month."</p>
    } else {
      <LinesTable home={@home} month={month} lines={@statement.lines}/>
    }
  </div>
}

view Figure(home: Home, month: YearMonth, statement: Statement) {
  <div class="figure">
    <p id="figure">
      {direction(home, statement.balance)}
      if statement.balance != 0 { " " <strong>{cash(home, statement.balance.abs())}</strong> }
    </p>
    if statement.balance != 0 and statement.repayments.all(it => it.arrival is not :waiting) {
      <SettleUp home={home} owed={MonthBalance { month, balance: statement.balance }}/>
    }
    if statement.open_count > 0 {
      <a href="/">
        "{statement.open_count.with_noun("open offer isn't", "open offers aren't")} counted"
      </a>
    }
  </div>
}
