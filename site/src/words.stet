// How the screens word amounts and dates.
import locale
import time
import ../../share/money { Money }
import ../../src/pairing { Home }

pub fn cash(home: Home, amount: Money) -> Text { locale.money(amount, home.currency.code) }

// The date where the reader is.
pub fn today() -> time.Date {
  now = Clock.now()
  locale.local_date(now) else time.date(now)
}

// The subject of a sentence.
pub fn who(home: Home, is_me: Bool) -> Text {
  if is_me { "You" } else { home.partner_name }
}
