// What someone writes down about a purchase.
import fields
import json { Json }
import time
import ./money { Price }

pub table Category | label: Str {
  groceries        | "Groceries"
  eating_out       | "Eating out"
  housing          | "Housing"
  bills            | "Bills"
  home             | "Home goods"
  transport        | "Transport"
  health           | "Health"
  children         | "Children"
  pets             | "Pets"
  fun              | "Fun"
  travel           | "Travel"
  clothes          | "Clothes"
  gifts            | "Gifts"
  other            | "Other"
}

pub type Title = Text
  where not it.is_blank() and it.char_count() <= 80, "Say what you bought, in up to 80 characters."

pub data Purchase { title: Title, price: Price, category: Category, date: time.Date }

// The buyer chooses every field, so the page may send one whole. Its owner is saved outside it.
pub Purchase is Json
pub Purchase is fields.Fields
