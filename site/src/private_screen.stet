// The purchases that only this person can see.
import calls
import icons { Icon }
import extra/data_table { Query }
import widgets/dialog
import widgets/menus
import widgets/toasts
import ../../share/purchase { Title }
import ../../src/pairing { Home }
import ../../src/purchases { OwnPurchase }
import ../../src/repeats
import ../../src/several { Listed }
import ../../src/standing_rules { Rule }
import ./import_bank_file { ImportBankFile, ImportButton, OpenedFile }
import ./purchase_forms { NewPurchaseForm, PurchaseEditor }
import ./purchase_table { PurchaseCell, PurchaseFilters, PurchaseFooter, purchase_columns }
import ./put_forward { PutForward }
import ./put_several_forward { PutSeveralForward, with_rules }
import ./repeat_mark { RepeatMark, private_mark }
import ./shell { Shell }
import ./tick_bar { TickBar }
import ./words { cash }

view PrivateScreen() at "/private" in Shell {
  live home = await Server.pairing.home()
  live mine = await Server.purchases.list()
  live private_marks = await Server.repeats.marks()
  live rules = await Server.standing_rules.list()
  var offered_id = ""
  var just_added: OwnPurchase? = none
  var importing: OpenedFile? = none

  // This saves looking for the new row, which an old date or a filter may have put out of sight.
  task announce {
    restart on @just_added

    added = @just_added else return
    if await toasts.show_with_button(
      "{added.purchase.title} is saved privately.",
      "Put it forward",
    ) {
      @offered_id = added.id
    }
  }

  fn offer(id: Str) {
    @just_added = none
    @offered_id = id
  }

  <title>"Private"</title>
  <hgroup>
    <h1>"Only you can see these"</h1>
    <p>
      "{@home.partner_name} sees nothing of a purchase, even in a total, until you put it forward."
    </p>
  </hgroup>
  if @importing is some(file) {
    <ImportBankFile home={@home} file={file} on.close={@importing = none}/>
  } else {
    <NewPurchaseForm on.add={@just_added = value}/>
    <ImportButton on.open={@importing = value}/>
    if @mine.is_empty() {
      <p class="empty">
        "You have no private purchases. Add one above, and then decide whether to share it."
      </p>
    } else {
      <PrivateTable
        home={@home}
        mine={@mine}
        private_marks={@private_marks}
        in_force={@rules.in_force}
        on.offer={offer(value)}
      />
    }
  }
  if @mine.first_where(own => own.id == @offered_id) is some(own) {
    <PutForward
      key={own.id}
      home={@home}
      own={own}
      lookalike={@private_marks.get(own.id)}
      in_force={@rules.in_force}
      on.close={@offered_id = ""}
    />
  }
}

view PrivateTable(
  home: Home,
  mine: List<OwnPurchase>,
  private_marks: Map<Text, Title>,
  in_force: List<Rule>,
  on.offer: Text,
) {
  live columns = purchase_columns() + [data_table.actions_column("Actions", 190)]
  var query = Query {}
  live only_repeats = not @query.filter_value("repeats").is_empty()

  // The table isn't given the rest, so a purchase that loses its mark can't stay ticked unseen.
  live rows = if @only_repeats { mine.filter(own => private_marks.has(own.id)) } else { mine }
  live table = data_table.table(
    @rows,
    own => own.id,
    @columns,
    @query,
    default_sort: "-purchase.date",
    selectable: true,
    own_filters: ["repeats"],
    on.query: @query = value,
  )
  live shown = @table.matching_rows()
  var edited_id = ""
  var going_forward = List<Listed>()

  fn delete_ticked() {
    listed = @table.selected_rows()
    count = listed.size.with_noun("purchase", "purchases")
    detail = "That's {cash(home, listed.sum(own => own.purchase.price))} in all."
    if await dialog.confirm(
      "Delete {count}?",
      detail: detail,
      accept: "Delete {count}",
      is_destructive: true,
    ) {
      await Server.several.delete(listed)
    }
  }

  <PurchaseFilters table={@table}>
    <label>
      <input
        type="checkbox"
        checked={@only_repeats}
        on.change={@table.show(
          @query.with_filter_value("repeats", if checked { "only" } else { "" })
        )}
      />
      "Only possible repeats"
    </label>
    total = @shown.sum(own => own.purchase.price)
    <p class="end muted">"{@shown.size.with_noun("purchase", "purchases")}, {cash(home, total)}"</p>
  </PurchaseFilters>
  <TickBar table={@table} found_ids={@shown.map(own => own.id)}>
    <button
      class="primary"
      on.click={@going_forward = with_rules(@table.selected_rows(), in_force)}
    >
      "Put forward together"
    </button>
    <button on.click={await delete_ticked()}>"Delete together"</button>
  </TickBar>
  <data_table.Table table={@table} label="Private purchases">
    view cell(own, field) {
      if field == "actions" {
        <RowActions own={own} on.offer={on.offer(own.id)} on.change={@edited_id = own.id}/>
      } else {
        <PurchaseCell home={home} purchase={own.purchase} field={field}/>
        if field == "purchase.title" {
          <RepeatMark mark={private_mark(home, private_marks.get(own.id))}/>
        }
      }
    }
  </data_table.Table>
  <PurchaseFooter table={@table}/>

  if mine.first_where(own => own.id == @edited_id) is some(own) {
    <PurchaseEditor own={own} on.close={@edited_id = ""}/>
  }
  if not @going_forward.is_empty() {
    <PutSeveralForward
      home={home}
      listed={@going_forward}
      private_marks={private_marks}
      on.close={@going_forward = []}
    />
  }
}

view RowActions(own: OwnPurchase, on.offer, on.change) {
  live decision = calls.deciding_on(own)
  live title = own.purchase.title

  action delete() {
    skip if running

    if await dialog.confirm("Delete {@title}?", accept: "Delete it", is_destructive: true) {
      await Server.purchases.delete(@decision.seen)
    }
  }

  <div class="row row-actions">
    <button class="small" aria-label="Put forward {@title}" on.click={on.offer()}>
      "Put forward"
    </button>
    <menus.Menu aria-label="More for {@title}" class="ghost icon small">
      view label() { <Icon name={icons.ellipsis}/> }
      <menus.MenuItem on.click={on.change()}>"Edit"</menus.MenuItem>
      <menus.MenuItem on.click={delete()}>"Delete"</menus.MenuItem>
    </menus.Menu>
  </div>
}
