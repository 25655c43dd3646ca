// The parts of any table whose rows have a field called `purchase`.
import fields
import locale
import extra/data_table { Column, FilterOption }
import ../../share/purchase { Category, Purchase }
import ../../src/pairing { Home }
import ./category_icon { CategoryIcon }
import ./words { cash }

pub fn purchase_columns() -> List<Column> {
  categories = Category.all.map(it => FilterOption { value: it.name, label: it.label })
  [
    data_table.column("purchase.title", "Purchase", cell_class: "wrap"),
    data_table.column(
      "purchase.category",
      "Category",
      options: categories,
      cell_class: "wide-only",
    ),
    data_table.column("purchase.date", "Date"),
    data_table.column("purchase.price", "Price", cell_class: "card-top"),
  ]
}

pub view PurchaseCell(home: Home, purchase: Purchase, field: Str) {
  match field {
    "purchase.title" => <span class="titled">
      <CategoryIcon category={purchase.category}/>{purchase.title}
    </span>
    "purchase.category" => "{purchase.category.label}"
    "purchase.date" => "{locale.date(purchase.date)}"
    else => "{cash(home, purchase.price)}"
  }
}

pub view PurchaseFilters<T: fields.Fields + Owned + Copy>(
  table: data_table.table<T>,
  children: view(),
) {
  <div class="row">
    <data_table.Search table={table}/>
    <data_table.Filter table={table} field="purchase.category"/>
    children()
  </div>
}

// A short table needs no buttons for paging.
pub view PurchaseFooter<T: fields.Fields + Owned + Copy>(table: data_table.table<T>) {
  if table.page_count > 1 or table.records.size > (data_table.Query {}).page_size {
    <data_table.Footer table={table}/>
  }
}
