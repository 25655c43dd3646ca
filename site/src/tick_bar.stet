// Ticks all that a table's search finds, and holds the buttons that act on what's ticked.
import fields
import extra/data_table
import ../../share/ticked { max_ticked }

// `found_ids` are those of the table's matching rows. `children` are only drawn while what's ticked
// can be acted on.
pub view TickBar<T: fields.Fields + Owned + Copy>(
  table: data_table.table<T>,
  found_ids: List<Text>,
  children: view(),
) {
  live found = found_ids.size
  live count = table.selected.size

  fn tick_found() {
    wanted = Set.of(found_ids[..min(@found, max_ticked)])
    positions: List<Size> = List.filled_by(table.records.size, at => at)

    // The table only ticks the rows that it takes to be showing, and these may be on several pages.
    table.clear_selection()
    table.set_shown(positions.filter(at => table.id_at(at) is some(id) and wanted.has(id)))
    table.select_page(true)
    table.set_shown(none)
  }

  <div class="row tick-bar" class.pinned={@count > 0}>
    if @count > 0 { <strong role="status">"{@count} ticked"</strong> }
    if @count < min(@found, max_ticked) {
      <button class="small" on.click={tick_found()}>
        if @found > max_ticked { "Tick the first {max_ticked}" } else { "Tick all {@found}" }
      </button>
    }
    if @count > 0 {
      <button class="small" on.click={table.clear_selection()}>"Untick all"</button>
    }
    if @count > max_ticked {
      <p class="danger" role="alert">"You can tick up to {max_ticked} at once."</p>
    } else if @count > 0 {
      <div class="row end">children()</div>
    }
  </div>
}
