import ../../share/purchase { Title }
import ../../src/pairing { Home }
import ../../src/shared { SharedPurchase }
import ./words { offer_repeat_text, repeat_text }

// Draws nothing unless the partner has a purchase like this one, which `theirs` describes.
pub view RepeatMark(home: Home, theirs: Title?) {
  if theirs is some(title) {
    <small class="warning repeat">{repeat_text(home, title)}</small>
  }
}

// The same for an offer, where `twin` describes the other buyer's purchase.
pub view OfferMark(home: Home, item: SharedPurchase, twin: Title?) {
  if twin is some(title) {
    <small class="warning repeat">{offer_repeat_text(home, item, title)}</small>
  }
}

// Goes above a dialog's list.
pub view RepeatCount(count: Int) {
  if count > 0 {
    <p class="alert warning" role="status">
      "{count.with_noun("is a possible repeat", "are possible repeats")}."
    </p>
  }
}
