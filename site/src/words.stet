// How the screens word amounts, dates and people.
import locale
import time
import ../../share/money { Money }
import ../../share/purchase { Title }
import ../../src/pairing { Home }
import ../../src/shared { SharedPurchase }
import ../../src/standing_rules { MyTerms }

pub fn cash(home: Home, amount: Money) -> Text { locale.money(amount, home.currency.code) }

pub fn month_name(month: time.YearMonth) -> Text { locale.date(month.first_day(), :month_and_year) }

// Says who owes whom, given what the reader is owed.
pub fn direction(home: Home, balance: Money) -> Text {
  if balance == 0 { return "You're even" }
  if balance > 0 { "{home.partner_name} owes you" } else { "You owe {home.partner_name}" }
}

// The subject of a sentence.
pub fn who(home: Home, is_me: Bool) -> Text {
  if is_me { "You" } else { home.partner_name }
}

// `theirs` describes the partner's purchase that has the same date and price.
pub fn repeat_text(home: Home, theirs: Title) -> Text {
  "Possible repeat: {home.partner_name} put forward “{theirs}”, with the same date and price."
}

// `twin` describes the other buyer's purchase that has the same date and price as this offer's.
pub fn offer_repeat_text(home: Home, item: SharedPurchase, twin: Title) -> Text {
  "Possible repeat: {who(home, not item.is_mine)} paid for “{twin}”, which has the same date and price."
}

pub fn terms_text(home: Home, terms: MyTerms) -> Text {
  split = match terms.my_percent {
    0 => "all {home.partner_name}'s"
    50 => "half each"
    100 => "all yours"
    else => "you {terms.my_percent}%, {home.partner_name} {100 - terms.my_percent}%"
  }

  "{terms.category.label}: {split}"
}
