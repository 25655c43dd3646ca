// What's behind a month's figure.
import browser
import icons { Icon }
import time
import extra/data_table
import ../../share/purchase { Category }
import ../../share/money { Money }
import ../../src/months { Line, Statement }
import ../../src/pairing { Home }
import ./purchase_table { PurchaseCell, PurchaseFilters, PurchaseFooter, purchase_columns }
import ./split_bar { Bar }
import ./spreadsheet
import ./words { cash, direction, who }

pub view Working(home: Home, statement: Statement) {
  live paid = statement.lines.filter(line => line.is_mine).sum(line => line.purchase.price)
  live confirmed = statement.repayments.filter(it => it.arrival is :confirmed)
  live sent = @confirmed.filter(it => it.is_mine).sum(it => it.amount)
  live received = @confirmed.filter(it => not it.is_mine).sum(it => it.amount)

  <div class="stack">
    <h2>"How it adds up"</h2>
    <dl class="working">
      <Term home={home} label="You paid" amount={@paid}/>
      <Term home={home} label="Less your share" amount={statement.lines.sum(line => line.mine)}/>
      if @sent > 0 {
        <Term home={home} label="Plus what you repaid" amount={@sent}/>
      }
      if @received > 0 {
        <Term home={home} label="Less what {home.partner_name} repaid" amount={@received}/>
      }
      <Term
        home={home}
        label={direction(home, statement.balance)}
        amount={statement.balance.abs()}
      />
    </dl>
  </div>
}

view Term(home: Home, label: Str, amount: Money) {
  <div><dt>{label}</dt><dd>{cash(home, amount)}</dd></div>
}

data Spending { key category: Category, mine: Money, theirs: Money }

fn Spending.total(self) -> Money { @mine + @theirs }

// The categories that have any spending, largest first.
fn spending(lines: [Line]) -> List<Spending> {
  totals = Category.all.map(category => {
    matching = lines.filter(line => line.purchase.category == category)
    Spending {
      category,
      mine: matching.sum(line => line.mine),
      theirs: matching.sum(line => line.theirs),
    }
  })

  totals.filter(it => it.total() > 0).sorted_by(it => -it.total().units)
}

pub view ByCategory(home: Home, lines: List<Line>) {
  live rows = spending(lines)

  largest = @rows.first()?.total() else return

  <div class="stack">
    <div class="row">
      <h2>"Where {cash(home, @rows.sum(row => row.total()))} went"</h2>
      <div class="row end">
        <span class="share mine">"You {cash(home, @rows.sum(row => row.mine))}"</span>
        <span class="share theirs">
          "{home.partner_name} {cash(home, @rows.sum(row => row.theirs))}"
        </span>
      </div>
    </div>
    <dl class="by-category">
      for row in @rows {
        <dt>{row.category.label}</dt>
        <dd>
          <Bar
            mine={row.mine}
            theirs={row.theirs}
            style.width="{row.total().units * 100 / largest.units}%"
          />
        </dd>
        <dd class="number">{cash(home, row.total())}</dd>
      }
    </dl>
  </div>
}

pub view LinesTable(home: Home, month: time.YearMonth, lines: List<Line>) {
  live columns = purchase_columns() + [
    data_table.column("is_mine", "Paid by", cell_class: "paid-by", searchable: false),
    data_table.column("mine", "Your share"),
    data_table.column("theirs", "{home.partner_name}'s share", cell_class: "wide-only"),
  ]
  live table = data_table.table(lines, line => line.id, @columns, default_sort: "-purchase.date")

  <PurchaseFilters table={@table}>
    <button
      class="ghost end"
      on.click={Files.download(File([spreadsheet.text(home, lines)], "ours-{month}.csv"))}
    >
      <Icon name={icons.download}/>"Download the month"
    </button>
  </PurchaseFilters>
  <data_table.Table table={@table} label="Agreed purchases">
    view cell(line, field) { <LineCell home={home} line={line} field={field}/> }
  </data_table.Table>
  <PurchaseFooter table={@table}/>
}

view LineCell(home: Home, line: Line, field: Str) {
  match field {
    "purchase.title" => {
      <div class="titled">
        <a class="row-link" href="/shared/{line.id}">
          <PurchaseCell home={home} purchase={line.purchase} field={field}/>
        </a>
        if line.is_by_rule { <span class="badge">"By rule"</span> }
      </div>
    }
    "is_mine" => "{who(home, line.is_mine)}"
    "mine" => <span class="share mine">{cash(home, line.mine)}</span>
    "theirs" => <span class="share theirs">{cash(home, line.theirs)}</span>
    else => <PurchaseCell home={home} purchase={line.purchase} field={field}/>
  }
}
