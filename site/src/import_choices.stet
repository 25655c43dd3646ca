// Asks which of a file's columns matter, and how they're written.
import ../../share/bank { Choices, Column, DateOrder, DecimalMark, Formats, SpendingSign }

// `on.choose` is sent none while a choice is missing, or two name the same column.
pub view ChoiceFields(headings: List<Text>, last: Choices?, on.choose: Choices?) {
  var date = find_again(headings, last?.date)
  var description = find_again(headings, last?.description)
  var amount = find_again(headings, last?.amount)
  var order = last?.formats.order
  var mark = last?.formats.mark
  var sign = last?.formats.sign

  fn column(position: Size?) -> Column? {
    at = try position
    Column { heading: headings[at], position: at }
  }

  fn chosen() -> Choices? {
    if @date == @description or @date == @amount or @description == @amount { return none }
    Choices {
      date: try column(@date),
      description: try column(@description),
      amount: try column(@amount),
      formats: Formats { order: try @order, mark: try @mark, sign: try @sign },
    }
  }

  task report {
    restart on @date, @description, @amount, @order, @mark, @sign

    on.choose(chosen())
  }

  <div class="card import-choices" data-never-store="">
    <ColumnSelect label="Date column" headings={headings} position={edit @date}/>
    <ColumnSelect label="Description column" headings={headings} position={edit @description}/>
    <ColumnSelect label="Amount column" headings={headings} position={edit @amount}/>
    <label>
      "Dates are"
      <select value={edit @order}>
        <option value="">"Choose…"</option>
        for it in DateOrder.all { <option value={it.name}>{it.label}</option> }
      </select>
    </label>
    <label>
      "Decimal mark"
      <select value={edit @mark}>
        <option value="">"Choose…"</option>
        for it in DecimalMark.all { <option value={it.name}>{it.label}</option> }
      </select>
    </label>
    <label>
      "Spending is"
      <select value={edit @sign}>
        <option value="">"Choose…"</option>
        for it in SpendingSign.all { <option value={it.name}>{it.label}</option> }
      </select>
    </label>
  </div>
}

// Going by position alone could take another bank's balance for the amount.
fn find_again(headings: [Text], last: Column?) -> Size? {
  Column { heading, position } = try last
  if headings.get(position) == heading { position } else { headings.find(heading) }
}

view ColumnSelect(label: Str, headings: List<Text>, edit position: Size?) {
  <label>
    {label}
    <select value={edit @position}>
      <option value="">"Choose…"</option>
      for i, heading in headings key i {
        <option value="{i}">
          {if heading.is_empty() { "Column {i + 1}" } else { heading }}
        </option>
      }
    </select>
  </label>
}
