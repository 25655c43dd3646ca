// The offers that wait for the reader, which can be answered singly or ticked and accepted
// together.
import fields
import extra/data_table
import widgets/toasts
import ../../share/purchase { Purchase, Title }
import ../../src/agenda { OpenToQuestion }
import ../../src/months { MonthBalance }
import ../../src/pairing { Home }
import ../../src/several { ListedOffer }
import ../../src/shared { SharedPurchase }
import ./accept_several { AcceptDialog }
import ./purchase_card { PurchaseCard }
import ./purchase_table { PurchaseFilters, purchase_columns }
import ./tick_bar { TickBar }

// What the table searches. The offers themselves are drawn as cards.
data Searchable { id: Text, purchase: Purchase }

Searchable is fields.Fields

pub view Offers(
  home: Home,
  offers: List<SharedPurchase>,
  offer_marks: Map<Text, Title>,
  open_to_question: List<OpenToQuestion>,
  unsettled: List<MonthBalance>,
) {
  live rows = offers.map(it => Searchable { id: it.version.id, purchase: it.purchase })
  live table =
    data_table.table(@rows, row => row.id, purchase_columns(), is_paged: false, selectable: true)
  live found = Map.of(@table.page, row => (copy row.id, copy row))
  live questionable_ids = Set.of(open_to_question.map(it => it.id))
  live has_tools = offers.size > 1 or @found.size < offers.size
  var asked = List<SharedPurchase>()
  var answer: Bool? = none

  // The dialog keeps these terms, and the server refuses them if they go out of date meanwhile.
  fn confirm(take listed: List<SharedPurchase>) -> Bool {
    @asked = listed
    @answer = none
    await until @answer is not none
    @asked = []
    @answer == true
  }

  action accept_ticked() {
    skip if running

    ticked = offers.filter(it => @table.selected.has(it.version.id))
    listed = ticked.map(it => ListedOffer { version: it.version, title: it.purchase.title })
    if await confirm(ticked) {
      await Server.several.accept(copy listed)
      toasts.show("You've agreed on {listed.size.with_noun("offer", "offers")}.", kind: :success)
    }
  }

  if @has_tools {
    <PurchaseFilters table={@table}>
      if @found.is_empty() { <p class="muted">"No offer matches."</p> }
    </PurchaseFilters>
    <TickBar table={@table} found_ids={@found.keys()}>
      <button class="primary" on.click={accept_ticked()}>"Accept together"</button>
    </TickBar>
  }
  for item in offers key item.version.id {
    row = @found.get(item.version.id) else continue
    <div class="tickable">
      if @has_tools {
        <label><data_table.RowCheckbox table={@table} row={row}/></label>
      }
      <PurchaseCard
        home={home}
        item={item}
        lookalike={offer_marks.get(item.version.id)}
        is_open_to_question={@questionable_ids.has(item.version.id)}
      />
    </div>
  }
  if not @asked.is_empty() {
    <AcceptDialog
      home={home}
      listed={@asked}
      offer_marks={offer_marks}
      unsettled={unsettled}
      on.answer={@answer = value}
    />
  }
}
