// How the screens word amounts, dates and people.
import locale
import time
import ../../share/money { Money }
import ../../src/pairing { Home }
import ../../src/standing_rules { MyTerms }

pub fn cash(home: Home, amount: Money) -> Text { locale.money(amount, home.currency.code) }

// The date where the reader is.
pub fn today() -> time.Date {
  now = Clock.now()
  locale.local_date(now) else time.date(now)
}

// The subject of a sentence.
pub fn who(home: Home, is_me: Bool) -> Text {
  if is_me { "You" } else { home.partner_name }
}

pub fn terms_text(home: Home, terms: MyTerms) -> Text {
  split = match terms.my_percent {
    0 => "all {home.partner_name}'s"
    50 => "half each"
    100 => "all yours"
    else => "you {terms.my_percent}%, {home.partner_name} {100 - terms.my_percent}%"
  }

  "{terms.category.label}: {split}"
}
