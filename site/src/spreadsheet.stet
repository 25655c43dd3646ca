// A month's agreed purchases as a CSV file.
import csv
import ../../src/months { Line }
import ../../src/pairing { Home }

pub fn text(home: Home, lines: [Line]) -> Text {
  var sheet = csv.Writer.for_people(',', [:general, :words, :words, :words])
  sheet.write_row([
    "Date", "Purchase", "Category", "Paid by", "Price ({home.currency.code})",
    "{home.my_name}'s share", "{home.partner_name}'s share",
  ])

  for line in lines.sorted_by(it => it.purchase.date) {
    bought = line.purchase
    buyer = if line.is_mine { home.my_name } else { home.partner_name }
    sheet.write_row([
      "{bought.date}",
      bought.title,
      bought.category.label,
      buyer,
      "{bought.price}",
      "{line.mine}",
      "{line.theirs}",
    ])
  }

  // Without the byte-order mark, Excel garbles accented letters.
  "\u{feff}{sheet.take_text()}"
}
