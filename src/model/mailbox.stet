// Which email addresses can be invited, and whom an invitation reaches.
import calls
import smtp
import unicode
import server/account

// Joining takes an address that can name an account, and that a code can be mailed to. A browser's
// own check refuses émile@example.com, so each form that has an email field says `novalidate`.
pub fn check_can_join(address: Str, field: Literal) {
  if not account.is_email(address) or smtp.Address.parse_international(address) is none {
    fail calls.invalid("This must be an email address, such as ann@example.com.", field: field)
  }
}

// Two spellings of one address have the same key. As in signing in, case doesn't matter, and nor
// does how an accent was typed. Some browsers send müller.de as xn--mller-kva.de.
pub fn key(address: Str) -> Text {
  // Signing in tells joſe from jose, so one mustn't be shown the other's invitations.
  if address.chars.list().any(passes_for_ascii) { return address.lower_ascii() }

  parsed = smtp.Address.parse_international(address) else return folded(address)
  folded(parsed.with_ascii_domain().as_str())
}

fn folded(text: Str) -> Text { unicode.nfc(unicode.fold_simple(unicode.nfc(text))) }

fn passes_for_ascii(letter: Char) -> Bool { "{letter}".size > 1 and folded("{letter}").size == 1 }
