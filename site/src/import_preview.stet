// Shows what would become of each row of a bank's file, and lets the new ones be ticked and filed.
import fields
import locale
import extra/data_table { FilterOption, Query }
import ../../share/bank { BankRow }
import ../../share/purchase { Category }
import ../../src/imports { TickedRow }
import ../../src/model/imported { Lookalike, Standing }
import ../../src/pairing { Home }
import ./bank_cells { Reading }
import ./repeat_mark { private_mark }
import ./words { cash }

pub table Status   | label: Str {
  new              | "New"
  already_imported | "Already imported"
  not_spending     | "Not spending"
  unusable         | "Unusable"
}

// If a row can't be read, `date` and `amount` are as the file has them.
pub data PreviewRow {
  line: Int,
  description: Text,
  date: Text,
  amount: Text,
  status: Status = :new,
  reason: Text = "",
}

pub PreviewRow is fields.Fields

// `new` has the rows that can be ticked, by their lines.
pub data Preview { rows: List<PreviewRow> = [], new: Map<Int, Candidate> = Map() }
pub data Candidate { row: TickedRow, is_ticked: Bool }

pub fn Preview.ticked(self) -> List<TickedRow> {
  @new.values().filter(it => it.is_ticked).map(it => it.row)
}

// `standings` has the server's answer for each reading that's spending, in order.
pub fn Preview.of(home: Home, readings: [(PreviewRow, Reading)], standings: [Standing]) -> Preview {
  var preview = Preview {}, answered = 0
  for (shown, reading) in readings {
    match reading {
      :not_spending(reason) =>
        preview.rows.push(PreviewRow { ..shown, status: :not_spending, reason })
      :unusable(reason) => preview.rows.push(PreviewRow { ..shown, status: :unusable, reason })
      :spending(row) => {
        read = PreviewRow { ..shown, date: locale.date(row.date), amount: cash(home, row.price) }
        preview.add_spending(home, read, row, standings[answered])
        answered += 1
      }
    }
  }

  preview
}

fn Preview.add_spending(
  edit self,
  home: Home,
  shown: PreviewRow,
  row: BankRow,
  standing: Standing,
) {
  match standing {
    :already_imported => @rows.push(PreviewRow { ..shown, status: :already_imported })
    :unusable(reason) => @rows.push(PreviewRow { ..shown, status: :unusable, reason })
    :new(fresh) => {
      @rows.push(PreviewRow { ..shown, reason: warning(home, shown, fresh.lookalike) else "" })
      @new[shown.line] = Candidate {
        row: TickedRow { row, category: fresh.category, times_imported: fresh.times_imported },
        is_ticked: fresh.lookalike is none,
      }
    }
  }
}

fn warning(home: Home, shown: PreviewRow, lookalike: Lookalike?) -> Text? {
  match try lookalike {
    :mine(title) => "You already have a purchase of {shown.amount} on that day: {title}."
    :partners(title) => private_mark(home, title)
  }
}

pub view PreviewTable(edit preview: Preview) {
  var query = Query { page_size: 100 }
  live columns = [
    data_table.column("description", "Description", sortable: false, cell_class: "wrap"),
    data_table.column("date", "Date", sortable: false, cell_class: "as-written"),
    data_table.column(
      "amount",
      "Amount",
      sortable: false,
      numeric: true,
      cell_class: "as-written card-top",
    ),
    data_table.column(
      "status",
      "Status",
      sortable: false,
      options: Status.all.map(it => FilterOption { value: it.name, label: it.label }),
      cell_class: "row-status",
    ),
    data_table.column("category", "Category", sortable: false, has_data: false),
  ]
  live table =
    data_table.table(@preview.rows, row => "{row.line}", @columns, @query, on.query: @query = value)
  live counts = Status.all.map(
    it => "{@preview.rows.count(row => row.status == it).with_commas()} {it.label.lower_ascii()}"
  )

  <div class="row">
    <p id="row-counts">{@counts.join(", ")}</p>
    <div class="end"><data_table.Filter table={@table} field="status"/></div>
  </div>
  <data_table.Table table={@table} label="Rows of the file" class="preview" data-never-store="">
    view cell(row, field) {
      candidate = @preview.new.get(row.line)
      match field {
        "description" => if candidate is some(it) {
          <label>
            <input
              type="checkbox"
              aria-label="Import line {row.line}"
              checked={it.is_ticked}
              on.change={@preview.new[row.line].is_ticked = checked}
            />
            <span>{row.description}</span>
          </label>
        } else {
          <span class="muted">{row.description}</span>
        }
        "date" => "{row.date}"
        "amount" => "{row.amount}"
        "status" => <div>
          <span
            class="badge"
            class.success={row.status is :new}
            class.danger={row.status is :unusable}
          >
            {row.status.label}
          </span>
          <small class="muted">" Line {row.line}. {row.reason}"</small>
        </div>
        else => if candidate is some(it) {
          <select
            aria-label="Category of line {row.line}"
            value={it.row.category}
            on.change={@preview.new[row.line].row.category = value}
          >
            for category in Category.all { <option value={category.name}>{category.label}</option> }
          </select>
        }
      }
    }
  </data_table.Table>
  if @preview.rows.size > 25 { <data_table.Footer table={@table}/> }
}
