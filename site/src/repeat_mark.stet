// A possible repeat's mark, which is a sentence that names its lookalike. The server sends the
// lookalike's description, and a purchase that has none gets no mark.
import ../../share/purchase { Title }
import ../../src/pairing { Home }
import ../../src/shared { SharedPurchase }
import ./words { who }

// For a private purchase, or a row of a preview.
pub fn private_mark(home: Home, lookalike: Title?) -> Text? {
  "Possible repeat: {home.partner_name} put forward “{try lookalike}”, with the same date and price."
}

pub fn offer_mark(home: Home, item: SharedPurchase, lookalike: Title?) -> Text? {
  "Possible repeat: {who(home, not item.is_mine)} paid for “{try lookalike}”, which has the same date and price."
}

pub view RepeatMark(mark: Text?) {
  if mark is some(text) { <small class="warning repeat">{text}</small> }
}

// Goes above a dialog's list.
pub view RepeatCount(count: Int) {
  if count > 0 {
    <p class="alert warning" role="status">
      "{count.with_noun("is a possible repeat", "are possible repeats")}."
    </p>
  }
}
