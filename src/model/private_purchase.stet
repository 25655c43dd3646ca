// A purchase that only its buyer can see.
import server/store
import ../../share/purchase { Purchase }

// `was_taken_back` is outside `purchase`, since the buyer can set all of that.
pub data PrivatePurchase { purchase: Purchase, was_taken_back: Bool }

pub PrivatePurchase is store.Row {
  version = 2

  // The first version didn't save which purchases had been taken back.
  fn upgrade(take old: Purchase) -> PrivatePurchase {
    PrivatePurchase { purchase: old, was_taken_back: false }
  }
}
