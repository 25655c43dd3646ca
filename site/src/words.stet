// How the screens word amounts, dates and people.
import locale
import time
import ../../share/money { Money }
import ../../src/pairing { Home }
import ../../src/standing_rules { MyTerms }

pub fn cash(home: Home, amount: Money) -> Text { locale.money(amount, home.currency.code) }

pub fn month_name(month: time.YearMonth) -> Text { locale.date(month.first_day(), :month_and_year) }

// Says who owes whom, given what the reader is owed.
pub fn direction(home: Home, balance: Money) -> Text {
  if balance == 0 { return "You're even" }
  if balance > 0 { "{home.partner_name} owes you" } else { "You owe {home.partner_name}" }
}

// The subject of a sentence.
pub fn who(home: Home, is_me: Bool) -> Text {
  if is_me { "You" } else { home.partner_name }
}

pub fn terms_text(home: Home, terms: MyTerms) -> Text {
  split = match terms.my_percent {
    0 => "all {home.partner_name}'s"
    50 => "half each"
    100 => "all yours"
    else => "you {terms.my_percent}%, {home.partner_name} {100 - terms.my_percent}%"
  }

  "{terms.category.label}: {split}"
}
