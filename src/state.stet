// What the server saves, and the rules that every change has to follow. Rows are held in memory,
// and each change is synced to a log on disk before the reply is sent.
import server/members
import server/private_rows { Private }
import server/saved_state
import server/store
import ../share/purchase { Purchase }

// A form shows the message that follows each `where`.
pub type UserName = Text
  where not it.is_blank() and it.char_count() <= 100, "Enter a name of up to 100 characters."

pub type State {
  pub names: store.Table<Text, UserName> = store.Table(),  // by user id

  // What hasn't been put forward, by its buyer and its id. The buyer owns the row.
  pub purchases: store.Table<(Text, Text), Private<Purchase>> = store.Table(),
}

pub State is store.Tables

pub const database = saved_state.Database<State>.new()

// Users sign in with an email address that they've shown is theirs. Their session is in a cookie.
pub const store_options: saved_state.Options = saved_state.Options {
  members: members.Options { token_transport: :cookie, names: :confirmed_emails },
}

pub State is saved_state.Stored {
  keeps_members = true
  keeps_jobs = true

  // This runs after every change, and nothing is saved if a rule is broken. Each `proved require`
  // has `stet prove` show that no mutation can break that rule.
  fn rules(before: State, after: State, edit tx: saved_state.Tx) {
    State { names, purchases } = after

    own_name = names.all_changes(before.names, (id, _, _) => id == tx.user_id)
    tx.guard_rule("nobody sets someone else's name", own_name)

    own_purchases = purchases.all_old_rows(before.purchases, row => row.owner == tx.user_id)
      and purchases.all_new_values(before.purchases, row => row.owner, id => id == tx.user_id)
    kept_own_purchases = tx.keeps_rule("only its buyer changes a private purchase", own_purchases)
    proved require kept_own_purchases
  }
}
